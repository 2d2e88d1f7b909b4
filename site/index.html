<!doctype html>
<html lang="en">
<head>
  <meta charset="utf-8">
  <meta name="viewport" content="width=device-width, initial-scale=1">
  <title>The Caddis Case</title>
  <meta name="description" content="A word game in a stream. Catch letters, shed your tail, and stay one word until you hatch.">
  %SCRIPTS%
  %STYLES%
</head>
<body></body>
</html>
