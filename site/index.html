<!doctype html>
<html lang="en">
<head>
  <meta charset="utf-8">
  <meta name="viewport" content="width=device-width, initial-scale=1">
  <title>The Dachshund’s Sweater</title>
  <meta name="description" content="Wriggle a long dog through the snow, until the letters on her sweater fill the gaps in several words at once.">
  <meta name="theme-color" content="#a82434">
  <link rel="icon" href="/icon.svg" type="image/svg+xml">
  %SCRIPTS%
  %STYLES%
</head>
<body></body>
</html>
