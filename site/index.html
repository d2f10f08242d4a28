<!doctype html>
<html lang="en">
<head>
  <meta charset="utf-8">
  <meta name="viewport" content="width=device-width, initial-scale=1">
  <title>Power Pole Staking</title>
  <meta name="description" content="Lay out a rural power line, and see the pull on each pole, the guys it needs and whose land they stand on.">
  %SCRIPTS%
  %STYLES%
</head>
<body></body>
</html>
