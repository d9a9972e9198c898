<!doctype html>
<html lang="en">
<head>
  <meta charset="utf-8">
  <meta name="viewport" content="width=device-width, initial-scale=1">
  <title>What Will I Be</title>
  <meta name="description" content="Rig a skipping chant, so that the letters it counts out spell the job you want.">
  <meta name="theme-color" content="#272d38">
  %SCRIPTS%
  %STYLES%
</head>
<body></body>
</html>
