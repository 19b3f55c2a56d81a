<!doctype html>
<html lang="en">
<head>
  <meta charset="utf-8">
  <meta name="viewport" content="width=device-width, initial-scale=1">
  <title>Avocado picking clearance</title>
  <meta name="description" content="Clears avocado orchards for picking from dried fruit samples.">
  <link rel="icon" href="/avocado.svg" type="image/svg+xml">
  %SCRIPTS%
  %STYLES%
</head>
<body></body>
</html>
