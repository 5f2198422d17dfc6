hour,team,region,family,size,quantity
2026-12-01T00:00:00Z,web,west,m5,large,6
2026-12-01T00:00:00Z,ads,west,m5,xlarge,2
2026-12-01T00:00:00Z,data,east,c5,large,2.5
2026-12-01T01:00:00Z,web,west,m5,large,2
2026-12-01T01:00:00Z,data,east,c5,large,10
