{"progress":{"standings":[["band",{"run":0,"slips":1}],["breaks",{"run":0,"slips":1}]],"owed":["no_break","no_band"]},"current":{"number":1,"job":{"card":{"divisor":"standard","increment":"half_kg","minimum":9000,"rates":[764,641,544,456,360],"fuel_percent":0},"lots":[{"stet_version":2,"count":3,"length":100,"width":80,"height":77,"side_unit":"centimeters","stated":{"grams":82600},"is_weight_total":false}]},"seed":1,"reply":{"quoted":{"weight":9240000,"price":235312}},"card_source":"drawn"},"past":[],"is_staying":false}