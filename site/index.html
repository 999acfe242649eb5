<!doctype html>
<html lang="en">
<head>
  <meta charset="utf-8">
  <meta name="viewport" content="width=device-width, initial-scale=1">
  <title>Shadows Skip Class</title>
  <meta name="description" content="A puzzle: move the classroom lamp, and pass the truant shadows from desk to desk and out of the door.">
  <link rel="icon" href="/icon.svg">
  %SCRIPTS%
  %STYLES%
</head>
<body></body>
</html>
