<!doctype html>
<html lang="en">
<head>
  <meta charset="utf-8">
  <meta name="viewport" content="width=device-width, initial-scale=1">
  <title>Six Wheels in Red Sand</title>
  <meta name="description" content="Design a wheel tread, sweep a line across Mars, and watch a rover print it in the sand.">
  <link rel="icon" href="icon.svg">
  %SCRIPTS%
  %STYLES%
</head>
<body></body>
</html>
