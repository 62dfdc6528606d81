<!doctype html>
<html lang="en">
<head>
  <meta charset="utf-8">
  <meta name="viewport" content="width=device-width, initial-scale=1">
  <meta name="description" content="Raise succulents that put every new leaf in the roomiest gap, and breed for rare spiral counts.">
  <title>Spirals on the Windowsill</title>
  %SCRIPTS%
  %STYLES%
</head>
<body></body>
</html>
