<!doctype html>
<html lang="en">
<head>
  <meta charset="utf-8">
  <meta name="viewport" content="width=device-width, initial-scale=1">
  <meta name="description" content="A sequencer laid out as the rowers of a Kerala snake boat. The rhythm that you write also steers.">
  <link rel="icon" href="/icon.svg">
  <title>Snake Boat Rhythm Trials</title>
  %SCRIPTS%
  %STYLES%
</head>
<body></body>
</html>
