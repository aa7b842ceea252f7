vat,from,to,liters,uncertainty
V1,2026-10-01 08:00,2026-10-08 08:00,6,3
V2,2026-10-03 10:00,2026-10-08 08:00,3,2
V3,2026-10-01 08:00,2026-10-08 08:00,4,2
