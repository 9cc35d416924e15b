<!doctype html>
<html lang="en">
<head>
  <meta charset="utf-8">
  <meta name="viewport" content="width=device-width, initial-scale=1">
  <title>Cones That Won’t Stay Down</title>
  <meta name="description" content="Reshape roly-poly traffic cones, shove a toy car through them, and watch them nod back up.">
  <link rel="icon" href="/icon.svg">
  %SCRIPTS%
  %STYLES%
</head>
<body></body>
</html>
