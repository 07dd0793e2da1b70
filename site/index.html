<!doctype html>
<html lang="en">
<head>
  <meta charset="utf-8">
  <meta name="viewport" content="width=device-width, initial-scale=1">
  <meta name="description" content="Strike a coin for an invented realm, wear it down for centuries, and photograph it.">
  <link rel="icon" href="./icon.svg">
  <title>Coin of a Small Kingdom</title>
  %SCRIPTS%
  %STYLES%
</head>
<body></body>
</html>
