<!doctype html>
<html lang="en">
<head>
  <meta charset="utf-8">
  <meta name="viewport" content="width=device-width, initial-scale=1">
  <meta name="description" content="Turns written knitting rows into a symbol chart, and checks the stitch counts in every size.">
  <link rel="icon" href="/icon.svg">
  <title>Knitting Chart Writer</title>
  %SCRIPTS%
  %STYLES%
</head>
<body></body>
</html>
