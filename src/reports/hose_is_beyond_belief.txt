Instruments
  instrument  figures  percent  verdict
  radar A           6           no sign
  radar B           9           no sign
  meter             5           no sign
  hose              2           unchecked
