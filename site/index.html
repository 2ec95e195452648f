<!doctype html>
<html lang="en">
<head>
  <meta charset="utf-8">
  <meta name="viewport" content="width=device-width, initial-scale=1">
  <title>In Step: two app flows compared</title>
  <meta name="description" content="Walks two apps' screen flows in step, and finds the fewest taps after which they behave differently.">
  %SCRIPTS%
  %STYLES%
</head>
<body></body>
</html>
