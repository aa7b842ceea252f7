instrument,liters,percent
radar,10,
dipstick,25,
meter,1,0.2
