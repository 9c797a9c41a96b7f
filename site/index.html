<!doctype html>
<html lang="en">
<head>
  <meta charset="utf-8">
  <meta name="viewport" content="width=device-width, initial-scale=1">
  <title>Hours at the Spring</title>
  <meta name="description" content="A word puzzle. Share a clock of twenty-four letters among the farmers of a village.">
  %SCRIPTS%
  %STYLES%
</head>
<body></body>
</html>
