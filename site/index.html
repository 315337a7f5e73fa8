<!doctype html>
<html lang="en">
<head>
  <meta charset="utf-8">
  <meta name="viewport" content="width=device-width, initial-scale=1">
  <title>Launch Around the Clock</title>
  <meta name="description" content="A worldwide launch checklist that follows the sun from one studio to the next.">
  %SCRIPTS%
  %STYLES%
</head>
<body></body>
</html>
