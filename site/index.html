<!doctype html>
<html lang="en">
<head>
  <meta charset="utf-8">
  <meta name="viewport" content="width=device-width, initial-scale=1">
  <meta name="description" content="Make readable light and dark themes from a brand color, a warmth of gray and a contrast target.">
  <link rel="icon" href="/icon.svg">
  <title>Light and Dark Theme Maker</title>
  %SCRIPTS%
  %STYLES%
</head>
<body></body>
</html>
