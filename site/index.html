<!doctype html>
<html lang="en">
<head>
  <meta charset="utf-8">
  <meta name="viewport" content="width=device-width, initial-scale=1">
  <title>Tap to Ask About Code</title>
  <meta name="description" content="Tap the part of your code that puzzles you, and get a short excerpt to send to your group chat.">
  <link rel="icon" href="icon.png">
  %SCRIPTS%
  %STYLES%
</head>
<body></body>
</html>
