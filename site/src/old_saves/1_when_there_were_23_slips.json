{"progress":{"standings":[["pieces",{"run":1,"slips":0}],["bulk",{"run":1,"slips":0}],["band",{"run":1,"slips":0}],["breaks",{"run":0,"slips":1}]],"owed":["unpaid_break"]},"current":{"number":3,"job":{"card":{"divisor":"standard","increment":"half_kg","minimum":12500,"rates":[762,647,537,472,382],"fuel_percent":0},"lots":[{"count":3,"length":70,"width":50,"height":51,"grams":26000,"is_weight_total":false}]},"seed":14,"reply":"waiting"},"past":[{"number":1,"job":{"card":{"divisor":"standard","increment":"half_kg","minimum":9000,"rates":[764,641,544,456,360],"fuel_percent":0},"lots":[{"count":3,"length":100,"width":80,"height":77,"grams":82600,"is_weight_total":false}]},"seed":1,"reply":{"quoted":{"weight":9240000,"price":140448}}},{"number":2,"job":{"card":{"divisor":"standard","increment":"half_kg","minimum":14000,"rates":[625,487,389,318,248],"fuel_percent":0},"lots":[{"count":1,"length":60,"width":50,"height":59,"grams":35400,"is_weight_total":false}]},"seed":11,"reply":{"quoted":{"weight":1065000,"price":17289}}}]}