<!doctype html>
<html lang="en">
<head>
  <meta charset="utf-8">
  <meta name="viewport" content="width=device-width, initial-scale=1">
  <title>Where the Meteors Begin</title>
  <meta name="description" content="Aim a narrow camera around the night sky, and trace meteor streaks back to the showers that they came from.">
  <meta name="theme-color" content="#0b1020">
  <link rel="icon" href="/icon.svg">
  %SCRIPTS%
  %STYLES%
</head>
<body></body>
</html>
