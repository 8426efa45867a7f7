<!doctype html>
<html lang="en">
<head>
  <meta charset="utf-8">
  <meta name="viewport" content="width=device-width, initial-scale=1">
  <title>Everyone Is Carrying Something</title>
  <meta name="description" content="Smuggle a durian onto a night bus, by giving everyone aboard a reason to keep quiet.">
  <link rel="icon" href="/durian.svg">
  %SCRIPTS%
  %STYLES%
</head>
<body></body>
</html>
