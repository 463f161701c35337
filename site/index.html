<!doctype html>
<html lang="en">
<head>
  <meta charset="utf-8">
  <meta name="viewport" content="width=device-width, initial-scale=1">
  <title>One Potato Too Many</title>
  <meta name="description" content="The llamas will carry forty potatoes. You have forty-one.">
  <link rel="icon" href="/potato.svg">
  %SCRIPTS%
  %STYLES%
</head>
<body></body>
</html>
