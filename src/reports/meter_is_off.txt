Instruments
  instrument  figures  percent  verdict
  radar A           6           no sign
  radar B           6           no sign
  meter             5    +1.00  off
  spare             0           unchecked
