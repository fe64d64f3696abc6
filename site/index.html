<!doctype html>
<html lang="en">
<head>
  <meta charset="utf-8">
  <meta name="viewport" content="width=device-width, initial-scale=1">
  <title>Pools of Stage Light</title>
  <meta name="description" content="Work out how many lamps cover a stage, where to stand them and how to aim them.">
  %SCRIPTS%
  %STYLES%
</head>
<body></body>
</html>
