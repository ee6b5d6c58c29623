<!doctype html>
<html lang="en">
<head>
  <meta charset="utf-8">
  <meta name="viewport" content="width=device-width, initial-scale=1">
  <meta name="description" content="Packs a homebrew game into switchable memory banks, with as little switching as it can.">
  <title>Cartridge Bank Packer</title>
  %SCRIPTS%
  %STYLES%
</head>
<body></body>
</html>
