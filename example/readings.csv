vat,time,liters,instrument
V1,2026-10-01 08:00,10004,radar
V1,2026-10-01 08:00,9980,dipstick
V1,2026-10-08 08:00,5991,radar
V2,2026-10-01 08:00,0,radar
V2,2026-10-08 08:00,3985,radar
V3,2026-10-01 08:00,5000,dipstick
V3,2026-10-08 08:00,4700,dipstick
V4,2026-10-01 08:00,2000,dipstick
