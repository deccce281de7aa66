<!doctype html>
<html lang="en">
<head>
  <meta charset="utf-8">
  <meta name="viewport" content="width=device-width, initial-scale=1">
  <title>All the Vowels Roll Downhill</title>
  <meta name="description" content="Run a bike share whose bikes are letters, in a town where most trips go downhill.">
  <link rel="icon" href="/icon.svg">
  %SCRIPTS%
  %STYLES%
</head>
<body></body>
</html>
