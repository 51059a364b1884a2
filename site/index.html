<!doctype html>
<html lang="en">
<head>
  <meta charset="utf-8">
  <meta name="viewport" content="width=device-width, initial-scale=1">
  <title>Why the Parts Differ</title>
  <meta name="description" content="Drag one melody across staves for flute, clarinet, horn and saxophone to see why players read different notes to make the same sound.">
  %SCRIPTS%
  %STYLES%
</head>
<body></body>
</html>
