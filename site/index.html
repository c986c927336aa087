<!doctype html>
<html lang="en">
<head>
  <meta charset="utf-8">
  <meta name="viewport" content="width=device-width, initial-scale=1">
  <title>Touch Gesture Timeline</title>
  <meta name="description" content="A keyframe editor for fingers that shows whether a tap, hold, swipe, scroll or pinch wins, and how narrowly.">
  %SCRIPTS%
  %STYLES%
</head>
<body></body>
</html>
