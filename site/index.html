<!doctype html>
<html lang="en">
<head>
  <meta charset="utf-8">
  <meta name="viewport" content="width=device-width, initial-scale=1">
  <title>Teach the Calf to Roll</title>
  <meta name="description" content="A dice game in which a young orca learns from your choices, and then hunts without you.">
  <link rel="icon" href="/calf.svg">
  %SCRIPTS%
  %STYLES%
</head>
<body></body>
</html>
