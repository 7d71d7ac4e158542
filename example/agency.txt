agency_name,agency_timezone
Transporte de Ejemplo,America/Merida
