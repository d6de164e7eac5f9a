<!doctype html>
<html lang="en">
<head>
  <meta charset="utf-8">
  <meta name="viewport" content="width=device-width, initial-scale=1">
  <title>One Radio, Five Trucks</title>
  <meta name="description" content="A desert convoy puzzle. Every order moves all five trucks, and there is only just enough fuel.">
  %SCRIPTS%
  %STYLES%
</head>
<body></body>
</html>
