<!doctype html>
<html lang="en">
<head>
  <meta charset="utf-8">
  <meta name="viewport" content="width=device-width, initial-scale=1">
  <meta name="description" content="Roll balls into baskets whose prizes drop whenever anyone hits them.">
  <link rel="icon" href="/icon.svg">
  <title>The Falling Prices Alley</title>
  %SCRIPTS%
  %STYLES%
</head>
<body></body>
</html>
