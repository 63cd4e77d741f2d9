<!doctype html>
<html lang="en">
<head>
  <meta charset="utf-8">
  <meta name="viewport" content="width=device-width, initial-scale=1">
  <title>A Valley for Fledglings</title>
  <meta name="description" content="Lay fields, slopes and lakes into a valley that a griffin chick can glide across.">
  %SCRIPTS%
  %STYLES%
</head>
<body></body>
</html>
