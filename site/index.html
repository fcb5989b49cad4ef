<!doctype html>
<html lang="en">
<head>
  <meta charset="utf-8">
  <meta name="viewport" content="width=device-width, initial-scale=1">
  <title>Drifting the Dragon Curve</title>
  <meta name="description" content="Drift a tiny car along a folded paper track that doubles after every lap.">
  <meta name="theme-color" content="#0f2e2e">
  %SCRIPTS%
  %STYLES%
</head>
<body></body>
</html>
