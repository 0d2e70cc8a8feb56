<!doctype html>
<html lang="en">
<head>
  <meta charset="utf-8">
  <meta name="viewport" content="width=device-width, initial-scale=1">
  <title>How Big Was That Octopus</title>
  <meta name="description" content="Sway a submarine's camera, watch the specks shift, and judge the size of an octopus with nothing familiar nearby.">
  <meta name="theme-color" content="#04101b">
  <link rel="icon" href="/icon.svg" type="image/svg+xml">
  %SCRIPTS%
  %STYLES%
</head>
<body></body>
</html>
