Instruments
  instrument  figures  percent  verdict
  radar A           6           unchecked
  radar B          10           no sign
  meter             5           no sign
  hose              2           unchecked
