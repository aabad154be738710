<!doctype html>
<html lang="en">
<head>
  <meta charset="utf-8">
  <meta name="viewport" content="width=device-width, initial-scale=1">
  <title>Telemetry Taking Turns</title>
  <meta name="description" content="Plan how a racing car's sensors share one radio link, and see the longest silence on every channel.">
  <link rel="icon" href="/favicon.svg" type="image/svg+xml">
  %SCRIPTS%
  %STYLES%
</head>
<body></body>
</html>
