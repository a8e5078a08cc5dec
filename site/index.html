<!doctype html>
<html lang="en">
<head>
  <meta charset="utf-8">
  <meta name="viewport" content="width=device-width, initial-scale=1">
  <title>Every Wrench Clicked</title>
  <meta name="description" content="Torque a ring of bolts, test the cover for leaks, and see the hidden force in every bolt.">
  <link rel="icon" href="icon.svg">
  %SCRIPTS%
  %STYLES%
</head>
<body></body>
</html>
