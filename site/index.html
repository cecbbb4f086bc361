<!doctype html>
<html lang="en">
<head>
  <meta charset="utf-8">
  <meta name="viewport" content="width=device-width, initial-scale=1">
  <title>House History Index</title>
  <meta name="description" content="Find which building an old address meant, in the invented town of Larkholt.">
  %SCRIPTS%
  %STYLES%
</head>
<body></body>
</html>
