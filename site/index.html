<!doctype html>
<html lang="en">
<head>
  <meta charset="utf-8">
  <meta name="viewport" content="width=device-width, initial-scale=1">
  <title>The Sinking Treasury</title>
  <meta name="description" content="Pour taxes onto a floating island, and keep every doorstep above the sea.">
  <link rel="icon" href="/coin.svg">
  %SCRIPTS%
  %STYLES%
</head>
<body></body>
</html>
