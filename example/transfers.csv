transfer,time,from,to,sent,sent_by,received,received_by,loss,loss_uncertainty
T1,2026-10-03 10:00,V1,V2,4400,meter,3992.5,meter,8,4
T2,2026-10-05 14:00,V4,outside,,,,,,
