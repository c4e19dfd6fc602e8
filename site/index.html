<!doctype html>
<html lang="en">
<head>
  <meta charset="utf-8">
  <meta name="viewport" content="width=device-width, initial-scale=1">
  <title>Chargeable Weight Practice</title>
  <meta name="description" content="An air freight quoting drill that finds your slip, and builds the next shipment around it.">
  %SCRIPTS%
  %STYLES%
</head>
<body></body>
</html>
