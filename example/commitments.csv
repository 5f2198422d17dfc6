id,team,kind,start,end,hourly_fee,region,family,size,count,discount_percent
web-m5,web,reservation,2026-01-01T00:00:00Z,2027-01-01T00:00:00Z,4.80,west,m5,xlarge,4,
data-spend,data,spend,2026-01-01T00:00:00Z,2027-01-01T00:00:00Z,3.00,,,,,25
