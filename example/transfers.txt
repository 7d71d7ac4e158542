from_stop_id,to_stop_id,transfer_type,min_transfer_time
MERCADO,MERCADO-SUR,2,270
