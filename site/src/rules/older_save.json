{"real":{"plan":{"game":"Moonberry Farm","launch_day":20881,"studios":[{"name":"Seoul","offset":540,"starts":420,"ends":1020,"skills":["Servers","QA","Community"]},{"name":"Helsinki","offset":120,"starts":540,"ends":1080,"skills":["Servers","QA","Community","Press"]},{"name":"Montréal","offset":-300,"starts":480,"ends":990,"skills":["Servers","QA","Community"]}],"regions":{"brazil":{"name":"Brazil","offset":-180,"breakfast":480,"mornings":[0,1,2,3,4],"skill":"Servers"}},"local_steps":{"push":{"title":"Send the lunchtime push","skill":"Community","days":0,"time":750}},"world_steps":{}},"done":[[{"local":["smoke","brazil"]},{"at":30068640,"due":30069240}],[{"local":["push","japan"]},{"at":30068640,"due":30068850,"by":0}],[{"world":"scale"},{"at":30068640,"due":30068520,"by":0}]],"holds":{},"past_holds":[{"region":"brazil","hold":{"until":20882,"reason":"Payments","at":30069080},"lifted_at":30071900}],"postponed":{},"handovers":[]}}
