<!doctype html>
<html lang="en">
<head>
  <meta charset="utf-8">
  <meta name="viewport" content="width=device-width, initial-scale=1">
  <title>Collar Battery Book</title>
  <meta name="description" content="Battery forecasts and last safe recovery days for wildlife tracking collars.">
  %SCRIPTS%
  %STYLES%
</head>
<body></body>
</html>
