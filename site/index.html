<!doctype html>
<html lang="en">
<head>
  <meta charset="utf-8">
  <meta name="viewport" content="width=device-width, initial-scale=1">
  <title>Cap Layout: plan an fNIRS head cap</title>
  <meta name="description" content="Place light sources and detectors on a head cap, and get its channels, its gaps in coverage and its flashing groups.">
  <link rel="icon" href="/icon.svg">
  %SCRIPTS%
  %STYLES%
</head>
<body></body>
</html>
