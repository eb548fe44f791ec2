<!doctype html>
<html lang="en">
<head>
  <meta charset="utf-8">
  <meta name="viewport" content="width=device-width, initial-scale=1">
  <title>River Fieldwork Travel Plan</title>
  <meta name="description" content="Checks fuel, daylight and turning-back points for a research trip on Amazon rivers, and tells the home office when the team is overdue.">
  %SCRIPTS%
  %STYLES%
</head>
<body></body>
</html>
