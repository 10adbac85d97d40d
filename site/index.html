<!doctype html>
<html lang="en">
<head>
  <meta charset="utf-8">
  <meta name="viewport" content="width=device-width, initial-scale=1">
  <title>The Adjective Eater</title>
  <meta name="description" content="A word puzzle. Rearrange sentences to protect precious words from a bookworm that eats only adjectives.">
  <link rel="icon" href="/icon.svg">
  %SCRIPTS%
  %STYLES%
</head>
<body></body>
</html>
