<!doctype html>
<html lang="en">
<head>
  <meta charset="utf-8">
  <meta name="viewport" content="width=device-width, initial-scale=1">
  <title>Wave Sets and Lulls</title>
  <meta name="description" content="Cut a record of sea heights into waves, sets and lulls, and see which habit of waiting gets a kayak through the surf.">
  %SCRIPTS%
  %STYLES%
</head>
<body></body>
</html>
