<!doctype html>
<html lang="en">
<head>
  <meta charset="utf-8">
  <meta name="viewport" content="width=device-width, initial-scale=1">
  <meta name="description" content="Declare three rowboats and a buoy to be a sovereign state, and contest the fishing grounds for twelve rounds.">
  <meta name="theme-color" content="#10262e">
  <title>The Republic of Rowboat</title>
  <link rel="icon" href="/icon.svg">
  %SCRIPTS%
  %STYLES%
</head>
<body></body>
</html>
