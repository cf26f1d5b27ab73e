<!doctype html>
<html lang="en">
<head>
  <meta charset="utf-8">
  <meta name="viewport" content="width=device-width, initial-scale=1">
  <meta name="description" content="Limp a plover just ahead of a fox, and lead him away from her nest.">
  <title>The Broken Wing Act</title>
  %SCRIPTS%
  %STYLES%
</head>
<body></body>
</html>
