<!doctype html>
<html lang="en">
<head>
  <meta charset="utf-8">
  <meta name="viewport" content="width=device-width, initial-scale=1">
  <title>Color Bar Test Slips</title>
  <meta name="description" content="A glassblower’s catalog of color bars, which shows how each behaves against the ones already chosen for a piece.">
  %SCRIPTS%
  %STYLES%
</head>
<body></body>
</html>
