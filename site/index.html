<!doctype html>
<html lang="en">
<head>
  <meta charset="utf-8">
  <meta name="viewport" content="width=device-width, initial-scale=1">
  <title>A Shark's Spare Letters</title>
  <meta name="description" content="A word game. Spell with a shark's teeth, and wear out the awkward ones to bring better letters forward.">
  <meta name="theme-color" content="#0a2842">
  <link rel="icon" href="/icon.svg" type="image/svg+xml">
  %SCRIPTS%
  %STYLES%
</head>
<body></body>
</html>
