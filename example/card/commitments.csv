id,team,kind,start,end,hourly_fee,region,family,size,count,discount_percent,rate_card
web-spend,web,spend,2026-01-01T00:00:00Z,2029-01-01T00:00:00Z,5.00,,,,,,three-year
