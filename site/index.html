<!doctype html>
<html lang="en">
<head>
  <meta charset="utf-8">
  <meta name="viewport" content="width=device-width, initial-scale=1">
  <title>A Waist Full of Hoops</title>
  <meta name="description" content="A circus puzzle. Find the few sways that sort a dozen spinning hoops into a rainbow.">
  <meta name="theme-color" content="#170b21">
  <link rel="icon" href="icon.svg">
  %SCRIPTS%
  %STYLES%
</head>
<body></body>
</html>
