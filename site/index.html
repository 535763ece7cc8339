<!doctype html>
<html lang="en">
<head>
  <meta charset="utf-8">
  <meta name="viewport" content="width=device-width, initial-scale=1">
  <title>Following the Proxy Votes</title>
  <meta name="description" content="Follow each proxy vote to whoever casts it, check the quorum and print the voting cards.">
  <link rel="icon" href="/icon.svg">
  %SCRIPTS%
  %STYLES%
</head>
<body></body>
</html>
