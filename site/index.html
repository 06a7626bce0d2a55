<!doctype html>
<html lang="en">
<head>
  <meta charset="utf-8">
  <meta name="viewport" content="width=device-width, initial-scale=1">
  <meta name="theme-color" content="#17100d">
  <meta name="description" content="Hang bronze bells so that the row spells one word when struck in the middle, and another at the edge.">
  <title>Two Words From Every Chime</title>
  <link rel="icon" href="/bell.svg">
  %SCRIPTS%
  %STYLES%
</head>
<body></body>
</html>
