<!doctype html>
<html lang="en">
<head>
  <meta charset="utf-8">
  <meta name="viewport" content="width=device-width, initial-scale=1">
  <meta name="description" content="Turn the angle between a sunflower's seeds, and play the scales that appear.">
  <link rel="icon" href="/icon.svg">
  <title>Sunflower Scale Keyboard</title>
  %SCRIPTS%
  %STYLES%
</head>
<body></body>
</html>
