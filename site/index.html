<!doctype html>
<html lang="en">
<head>
  <meta charset="utf-8">
  <meta name="viewport" content="width=device-width, initial-scale=1">
  <title>A Hitch in the Word</title>
  <meta name="description" content="Moor a ferry with words. Repeated letters pinch the rope into loops, and only loops that interlock will hold against the tide.">
  <link rel="icon" href="/icon.svg">
  %SCRIPTS%
  %STYLES%
</head>
<body></body>
</html>
