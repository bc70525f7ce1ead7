<!doctype html>
<html lang="en">
<head>
  <meta charset="utf-8">
  <meta name="viewport" content="width=device-width, initial-scale=1">
  <title>One House, Five Centuries</title>
  <meta name="description" content="Line up five centuries of floor plans to find the one place for an elevator shaft.">
  %SCRIPTS%
  %STYLES%
</head>
<body></body>
</html>
