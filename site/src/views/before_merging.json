{"real":{"plan":{"game":"Moonberry Farm","launch_day":20881,"studios":[{"name":"Seoul","offset":540,"starts":420,"ends":1020,"skills":["Servers","QA","Community"]},{"name":"Helsinki","offset":120,"starts":540,"ends":1080,"skills":["Servers","QA","Community","Press"]},{"name":"Montréal","offset":-300,"starts":480,"ends":990,"skills":["Servers","QA","Community"]}],"regions":{"japan":{"name":"Japan","offset":540,"breakfast":480,"mornings":[0,1,2,3,4],"skill":"Servers"},"india":{"name":"India","offset":330,"breakfast":480,"mornings":[0,1,2,3,4],"skill":"Servers"},"europe":{"name":"Europe","offset":60,"breakfast":480,"mornings":[0,1,2,3,4],"skill":"Servers"},"brazil":{"name":"Brazil","offset":-180,"breakfast":480,"mornings":[0,1,2,3,4],"skill":"Servers"},"america":{"name":"North America","offset":-360,"breakfast":480,"mornings":[0,1,2,3,4],"skill":"Servers"}},"local_steps":{"smoke":{"title":"Smoke-test the store build","skill":"QA","days":0,"time":420},"crashes":{"title":"Check crashes and purchases","skill":"QA","days":0,"time":600},"push":{"title":"Send the lunchtime push","skill":"Community","days":0,"time":750}},"world_steps":{"scale":{"title":"Scale up the servers","skill":"Servers","at":30068520,"names":[]},"embargo":{"title":"Lift the review embargo","skill":"Press","at":30069075,"names":[]},"festival":{"title":"Start the harvest festival","skill":"Servers","at":30069660,"names":[]},"numbers":{"title":"Send day-one numbers to the press","skill":"Press","at":30069840,"names":[]},"asia":{"title":"Now live in Japan and India","skill":"Community","at":30068820,"names":["japan","india"]},"atlantic":{"title":"Europe and Brazil, come and play","skill":"Community","at":30069360,"names":["europe","brazil"]},"trailer":{"title":"Out now worldwide","skill":"Community","at":30069540,"names":["japan","india","europe","brazil","america"]}}},"done":[],"holds":{},"past_holds":[],"postponed":{},"handovers":[]},"rehearsal":{"run":{"plan":{"game":"Moonberry Farm","launch_day":20881,"studios":[{"name":"Seoul","offset":540,"starts":420,"ends":1020,"skills":["Servers","QA","Community"]},{"name":"Helsinki","offset":120,"starts":540,"ends":1080,"skills":["Servers","QA","Community","Press"]},{"name":"Montréal","offset":-300,"starts":480,"ends":990,"skills":["Servers","QA","Community"]}],"regions":{"japan":{"name":"Japan","offset":540,"breakfast":480,"mornings":[0,1,2,3,4],"skill":"Servers"},"india":{"name":"India","offset":330,"breakfast":480,"mornings":[0,1,2,3,4],"skill":"Servers"},"europe":{"name":"Europe","offset":60,"breakfast":480,"mornings":[0,1,2,3,4],"skill":"Servers"},"brazil":{"name":"Brazil","offset":-180,"breakfast":480,"mornings":[0,1,2,3,4],"skill":"Servers"},"america":{"name":"North America","offset":-360,"breakfast":480,"mornings":[0,1,2,3,4],"skill":"Servers"}},"local_steps":{"smoke":{"title":"Smoke-test the store build","skill":"QA","days":0,"time":420},"crashes":{"title":"Check crashes and purchases","skill":"QA","days":0,"time":600},"push":{"title":"Send the lunchtime push","skill":"Community","days":0,"time":750}},"world_steps":{"scale":{"title":"Scale up the servers","skill":"Servers","at":30068520,"names":[]},"embargo":{"title":"Lift the review embargo","skill":"Press","at":30069075,"names":[]},"festival":{"title":"Start the harvest festival","skill":"Servers","at":30069660,"names":[]},"numbers":{"title":"Send day-one numbers to the press","skill":"Press","at":30069840,"names":[]},"asia":{"title":"Now live in Japan and India","skill":"Community","at":30068820,"names":["japan","india"]},"atlantic":{"title":"Europe and Brazil, come and play","skill":"Community","at":30069360,"names":["europe","brazil"]},"trailer":{"title":"Out now worldwide","skill":"Community","at":30069540,"names":["japan","india","europe","brazil","america"]}}},"done":[[{"local":["smoke","japan"]},{"at":30068520,"due":30068520,"by":0}],[{"world":"scale"},{"at":30068520,"due":30068520,"by":0}],[{"opening":"japan"},{"at":30068580,"due":30068580,"by":0,"day":20881}],[{"local":["crashes","japan"]},{"at":30068700,"due":30068700,"by":0}],[{"local":["smoke","india"]},{"at":30068730,"due":30068730,"by":0}],[{"opening":"india"},{"at":30068790,"due":30068790,"by":0,"day":20881}],[{"world":"asia"},{"at":30068820,"due":30068820,"by":0}],[{"local":["push","japan"]},{"at":30068850,"due":30068850,"by":0}],[{"local":["smoke","europe"]},{"at":30069000,"due":30069000,"by":0}],[{"world":"embargo"},{"at":30069080,"due":30069075,"by":1}]],"holds":{"brazil":{"until":20882,"reason":"","at":30069080}},"past_holds":[{"region":"brazil","hold":{"until":20882,"reason":"","at":30069080},"lifted_at":30069080}],"postponed":{"trailer":30070740},"handovers":[{"from":0,"at":30069080,"shift_end":30069120,"message":"","passes":[[{"local":["crashes","india"]},{"to":1,"note":""}],[{"opening":"europe"},{"to":1,"note":""}],[{"local":["push","india"]},{"to":1,"note":""}]],"read_by":[]}]},"now":30069080}}
