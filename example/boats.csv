boat,top_speed_knots,insured_zones
Måken,9,Coast
Havørn,11.5,Coast;Bank
