<!doctype html>
<html lang="en">
<head>
  <meta charset="utf-8">
  <meta name="viewport" content="width=device-width, initial-scale=1">
  <title>A Tower Settling Upward</title>
  <meta name="description" content="See how a concrete tower shortens as it rises, and how much higher to build each support so that its floors finish level.">
  %SCRIPTS%
  %STYLES%
</head>
<body></body>
</html>
