<!doctype html>
<html lang="en">
<head>
  <meta charset="utf-8">
  <meta name="viewport" content="width=device-width, initial-scale=1">
  <title>Who Comes to the Dol</title>
  <meta name="description" content="A guest list interview for a Korean first birthday. Family meal, or banquet?">
  <link rel="icon" href="/seal.svg">
  %SCRIPTS%
  %STYLES%
</head>
<body></body>
</html>
