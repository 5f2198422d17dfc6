rate_card,region,family,discount_percent
three-year,west,m5,50
three-year,east,c5,20
