<!doctype html>
<html lang="en">
<head>
  <meta charset="utf-8">
  <meta name="viewport" content="width=device-width, initial-scale=1">
  <meta name="description" content="A puzzle in paper chromatography. Separate the dyes in a laundry stain, and find the garments that bled.">
  <link rel="icon" href="/sock.svg">
  <title>Which Sock Ran</title>
  %SCRIPTS%
  %STYLES%
</head>
<body></body>
</html>
