<!doctype html>
<html lang="en">
<head>
  <meta charset="utf-8">
  <meta name="viewport" content="width=device-width, initial-scale=1">
  <meta name="description" content="Narrow a contract’s tracked changes to those that matter, by keyboard and screen reader.">
  <title>The Changes That Matter</title>
  %SCRIPTS%
  %STYLES%
</head>
<body></body>
</html>
