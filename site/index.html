<!doctype html>
<html lang="en">
<head>
  <meta charset="utf-8">
  <meta name="viewport" content="width=device-width, initial-scale=1">
  <title>The Rider’s Staircase</title>
  <meta name="description" content="Sort your cycling log into a staircase, find your Eddington number, and see exactly which rides would raise it.">
  <link rel="icon" href="/icon.svg">
  %SCRIPTS%
  %STYLES%
</head>
<body></body>
</html>
