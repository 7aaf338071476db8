<!doctype html>
<html lang="en">
<head>
  <meta charset="utf-8">
  <meta name="viewport" content="width=device-width, initial-scale=1">
  <title>The Schoolboy’s Sign List</title>
  <meta name="description" content="Invent wedge-shaped signs for runs of letters, until twenty words fit on one small clay tablet.">
  <link rel="icon" href="/icon.svg">
  %SCRIPTS%
  %STYLES%
</head>
<body></body>
</html>
