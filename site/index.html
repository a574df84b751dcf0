<!doctype html>
<html lang="en">
<head>
  <meta charset="utf-8">
  <meta name="viewport" content="width=device-width, initial-scale=1">
  <title>Cells, Dishes and Days</title>
  <meta name="description" content="Keep your cells nested in their true experiments, and see how each exclusion changes the conclusion.">
  %SCRIPTS%
  %STYLES%
</head>
<body></body>
</html>
