<!doctype html>
<html lang="en">
<head>
  <meta charset="utf-8">
  <meta name="viewport" content="width=device-width, initial-scale=1">
  <title>Survey Question Bank</title>
  <meta name="description" content="Search tested survey questions, ranked by the interview time that each would really add.">
  %SCRIPTS%
  %STYLES%
</head>
<body></body>
</html>
