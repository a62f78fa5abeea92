<!doctype html>
<html lang="en">
<head>
  <meta charset="utf-8">
  <meta name="viewport" content="width=device-width, initial-scale=1">
  <meta name="description" content="A linked notebook that shows every mention of a note, and keeps its links working through renames and merges.">
  <link rel="icon" href="icon.svg">
  <title>Notes That Link Back</title>
  %SCRIPTS%
  %STYLES%
</head>
<body></body>
</html>
