<!doctype html>
<html lang="en">
<head>
  <meta charset="utf-8">
  <meta name="viewport" content="width=device-width, initial-scale=1">
  <title>Undo the Afternoon</title>
  <meta name="description" content="Watch a string of small household spells, then reverse them from memory.">
  <meta name="theme-color" content="#241a33">
  <link rel="icon" href="icon.svg">
  %SCRIPTS%
  %STYLES%
</head>
<body></body>
</html>
