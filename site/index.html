<!doctype html>
<html lang="en">
<head>
  <meta charset="utf-8">
  <meta name="viewport" content="width=device-width, initial-scale=1">
  <title>Waiting for Rain</title>
  <meta name="description" content="A drought model that shows a rancher what each further week of waiting costs.">
  %SCRIPTS%
  %STYLES%
</head>
<body></body>
</html>
