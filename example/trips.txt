route_id,service_id,trip_id,block_id
R1,weekdays,R1-0800,bus-1
R1,weekdays,R1-0835,bus-1
R2,weekdays,R2-0805,bus-2
R2,weekdays,R2-0935,bus-3
