<!doctype html>
<html lang="en">
<head>
  <meta charset="utf-8">
  <meta name="viewport" content="width=device-width, initial-scale=1">
  <title>Stand Exactly Here</title>
  <meta name="description" content="A garden of hanging scraps, which line up only if you stand in the right spot.">
  <meta name="theme-color" content="#15122e">
  %SCRIPTS%
  %STYLES%
</head>
<body></body>
</html>
