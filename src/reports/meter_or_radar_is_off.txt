Instruments
  instrument  figures  percent  verdict
  radar            12    -0.99  off, or else meter
  meter             5    +1.00  off, or else radar
