<!doctype html>
<html lang="en">
<head>
  <meta charset="utf-8">
  <meta name="viewport" content="width=device-width, initial-scale=1">
  <title>Braids That Branch</title>
  <meta name="description" content="Draw a line from a dog walker’s hand, and it becomes a braid of leashes that forks, rejoins and ends in dogs.">
  <link rel="icon" href="/icon.svg">
  %SCRIPTS%
  %STYLES%
</head>
<body></body>
</html>
