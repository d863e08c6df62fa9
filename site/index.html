<!doctype html>
<html lang="en">
<head>
  <meta charset="utf-8">
  <meta name="viewport" content="width=device-width, initial-scale=1">
  <meta name="description" content="Dress a fidgety animal family in clothes that are still wet with indigo.">
  <title>Nobody Touch the Goat</title>
  %SCRIPTS%
  %STYLES%
</head>
<body></body>
</html>
