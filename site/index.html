<!doctype html>
<html lang="en">
<head>
  <meta charset="utf-8">
  <meta name="viewport" content="width=device-width, initial-scale=1">
  <title>Thumping the Tweed</title>
  <meta name="description" content="Keep time with a waulking song, and lean on the right beats to shrink a loop of tweed evenly.">
  %SCRIPTS%
  %STYLES%
</head>
<body></body>
</html>
