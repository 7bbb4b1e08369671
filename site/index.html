<!doctype html>
<html lang="en">
<head>
  <meta charset="utf-8">
  <meta name="viewport" content="width=device-width, initial-scale=1">
  <meta name="description" content="A patience game on rings that turn around a lamp, each at its own pace.">
  <meta name="theme-color" content="#150f26">
  <title>Widening Circles Patience</title>
  <link rel="icon" href="/lamp.svg">
  %SCRIPTS%
  %STYLES%
</head>
<body></body>
</html>
