<!doctype html>
<html lang="en">
<head>
  <meta charset="utf-8">
  <meta name="viewport" content="width=device-width, initial-scale=1">
  <title>Snow Under the Midnight Sun</title>
  <meta name="description" content="A puzzle: cross an Arctic valley on shaded snow, while each move swings the sun and every shadow with it.">
  <link rel="icon" href="/icon.svg">
  %SCRIPTS%
  %STYLES%
</head>
<body></body>
</html>
