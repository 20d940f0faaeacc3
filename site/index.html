<!doctype html>
<html lang="en">
<head>
  <meta charset="utf-8">
  <meta name="viewport" content="width=device-width, initial-scale=1">
  <title>Words Made of Pudding</title>
  <meta name="description" content="Type a greeting in wobbly letters, pluck one out, and send what's left to a friend.">
  %SCRIPTS%
  %STYLES%
</head>
<body></body>
</html>
