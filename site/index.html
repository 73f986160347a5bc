<!doctype html>
<html lang="en">
<head>
  <meta charset="utf-8">
  <meta name="viewport" content="width=device-width, initial-scale=1">
  <title>The Yesterday Mail Chute</title>
  <meta name="description" content="Build a mail room with one chute that delivers into the past, and find out whether its history agrees with itself.">
  %SCRIPTS%
  %STYLES%
</head>
<body></body>
</html>
