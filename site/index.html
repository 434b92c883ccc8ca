<!doctype html>
<html lang="en">
<head>
  <meta charset="utf-8">
  <meta name="viewport" content="width=device-width, initial-scale=1">
  <title>The Wait They Report</title>
  <meta name="description" content="Run an invented permit office through a surge, and see why its published processing time differs from what applicants experience.">
  %SCRIPTS%
  %STYLES%
</head>
<body></body>
</html>
