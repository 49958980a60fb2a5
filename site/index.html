<!doctype html>
<html lang="en">
<head>
  <meta charset="utf-8">
  <meta name="viewport" content="width=device-width, initial-scale=1">
  <title>Who Crossed the Snow First</title>
  <meta name="description" content="A detective puzzle. Read the bends in the tracks across a snowy square, and work out who went where, and in what order.">
  <link rel="icon" href="/icon.svg">
  %SCRIPTS%
  %STYLES%
</head>
<body></body>
</html>
