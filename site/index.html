<!doctype html>
<html lang="en">
<head>
  <meta charset="utf-8">
  <meta name="viewport" content="width=device-width, initial-scale=1">
  <title>Dipping for Rock Candy</title>
  <meta name="description" content="Dip and lift a string as syrup warms and cools, and grow big sugar crystals.">
  <meta name="theme-color" content="#1e1329">
  <link rel="icon" href="/icon.svg">
  %SCRIPTS%
  %STYLES%
</head>
<body></body>
</html>
