<!doctype html>
<html lang="en">
<head>
  <meta charset="utf-8">
  <meta name="viewport" content="width=device-width, initial-scale=1">
  <title>Gold in the Pan</title>
  <meta name="description" content="Wash scored examples through a gate, and see how a good detector can fill the pan with false finds when gold is rare.">
  <link rel="icon" href="/icon.svg">
  %SCRIPTS%
  %STYLES%
</head>
<body></body>
</html>
