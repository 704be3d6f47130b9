<!doctype html>
<html lang="en">
<head>
  <meta charset="utf-8">
  <meta name="viewport" content="width=device-width, initial-scale=1">
  <title>Historic Roof Repair Years</title>
  <meta name="description" content="Plans fifteen years of tarring, turf roofing and timber repairs for an open-air museum.">
  %SCRIPTS%
  %STYLES%
</head>
<body></body>
</html>
