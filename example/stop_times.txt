trip_id,stop_sequence,stop_id,arrival_time,departure_time,timepoint
R1-0800,1,CENTRO,08:00:00,08:00:00,1
R1-0800,2,PARQUE,,,0
R1-0800,3,MERCADO,08:10:00,08:12:00,1
R1-0800,4,UNIVERSIDAD,08:30:00,08:30:00,1
R1-0835,1,UNIVERSIDAD,08:35:00,08:35:00,1
R1-0835,2,HOSPITAL,08:45:00,08:45:00,0
R1-0835,3,CENTRO,09:00:00,09:00:00,1
R2-0805,1,TERMINAL,08:05:00,08:05:00,1
R2-0805,2,MERCADO-SUR,08:15:00,08:15:00,1
R2-0805,3,AEROPUERTO,08:40:00,08:40:00,1
R2-0935,1,TERMINAL,09:35:00,09:35:00,1
R2-0935,2,MERCADO-SUR,09:45:00,09:45:00,1
R2-0935,3,AEROPUERTO,10:10:00,10:10:00,1
