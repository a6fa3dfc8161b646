<!doctype html>
<html lang="en">
<head>
  <meta charset="utf-8">
  <meta name="viewport" content="width=device-width, initial-scale=1">
  <title>The Revolving Hotel</title>
  <meta name="description" content="A puzzle of interlocking revolving doors. Sweep each guest and suitcase to the right elevator in as few pushes as you can.">
  <link rel="icon" href="/icon.svg">
  %SCRIPTS%
  %STYLES%
</head>
<body></body>
</html>
