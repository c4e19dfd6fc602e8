{"progress":{"standings":[["bulk",{"run":7,"slips":0}],["rounding",{"run":14,"slips":0}],["breaks",{"run":3,"slips":0}],["pieces",{"run":12,"slips":0}],["fuel",{"run":9,"slips":1}],["greater",{"run":8,"slips":0}],["band",{"run":6,"slips":0}],["minimum",{"run":4,"slips":0}]],"owed":[]},
"current":{"number":21,"job":{"card":{"divisor":"standard","increment":"half_kg","minimum":11000,"rates":[541,476,395,323,271],"fuel_percent":0},"lots":[{"count":7,"length":50,"width":40,"height":44,"grams":12600,"is_weight_total":false},{"count":5,"length":60,"width":50,"height":42,"grams":25500,"is_weight_total":false}]},"seed":420,"reply":"waiting"},
"past":[
{"number":1,"job":{"card":{"divisor":"standard","increment":"half_kg","minimum":9000,"rates":[764,641,544,456,360],"fuel_percent":0},"lots":[{"count":3,"length":100,"width":80,"height":77,"grams":82600,"is_weight_total":false}]},"seed":1,"reply":{"quoted":{"weight":7440000,"price":134912}}},
{"number":2,"job":{"card":{"divisor":"express","increment":"half_kg","minimum":11000,"rates":[774,650,539,420,369],"fuel_percent":0},"lots":[{"count":1,"length":100,"width":80,"height":148,"grams":179400,"is_weight_total":false}]},"seed":401,"reply":{"quoted":{"weight":7110000,"price":126000}}},
{"number":3,"job":{"card":{"divisor":"standard","increment":"half_kg","minimum":9500,"rates":[732,570,495,400,312],"fuel_percent":0},"lots":[{"count":4,"length":40,"width":30,"height":21,"grams":3800,"is_weight_total":true}]},"seed":402,"reply":{"quoted":{"weight":510000,"price":12444}}},
{"number":4,"job":{"card":{"divisor":"express","increment":"half_kg","minimum":11500,"rates":[780,655,563,450,360],"fuel_percent":9},"lots":[{"count":1,"length":40,"width":30,"height":17,"grams":6000,"is_weight_total":false},{"count":1,"length":45,"width":35,"height":13,"grams":3500,"is_weight_total":false}]},"seed":403,"reply":{"quoted":{"weight":285000,"price":11500}}},
{"number":5,"job":{"card":{"divisor":"express","increment":"whole_kg","minimum":8500,"rates":[834,708,623,542,460],"fuel_percent":8},"lots":[{"count":1,"length":60,"width":50,"height":31,"grams":28900,"is_weight_total":false},{"count":1,"length":60,"width":50,"height":32,"grams":19300,"is_weight_total":false}]},"seed":404,"reply":{"quoted":{"weight":1470000,"price":37467}}},
{"number":6,"job":{"card":{"divisor":"express","increment":"half_kg","minimum":10500,"rates":[720,597,519,451,365],"fuel_percent":20},"lots":[{"count":1,"length":50,"width":40,"height":24,"grams":9900,"is_weight_total":false}]},"seed":405,"reply":{"quoted":{"weight":300000,"price":12600}}},
{"number":7,"job":{"card":{"divisor":"express","increment":"half_kg","minimum":12000,"rates":[606,527,453,353,278],"fuel_percent":15},"lots":[{"count":1,"length":60,"width":40,"height":50,"grams":25100,"is_weight_total":false}]},"seed":406,"reply":"gave_up"},
{"number":8,"job":{"card":{"divisor":"standard","increment":"whole_kg","minimum":12500,"rates":[659,527,426,370,325],"fuel_percent":14},"lots":[{"count":5,"length":90,"width":70,"height":48,"grams":212300,"is_weight_total":true}]},"seed":407,"reply":{"quoted":{"weight":2100000,"price":40000}}},
{"number":9,"job":{"card":{"divisor":"express","increment":"half_kg","minimum":8500,"rates":[669,568,454,372,297],"fuel_percent":20},"lots":[{"count":7,"length":60,"width":50,"height":32,"grams":10700,"is_weight_total":false},{"count":7,"length":50,"width":40,"height":26,"grams":19900,"is_weight_total":false}]},"seed":408,"reply":{"quoted":{"weight":6435000,"price":116860}}},
{"number":10,"job":{"card":{"divisor":"standard","increment":"half_kg","minimum":11000,"rates":[616,535,460,404,347],"fuel_percent":19},"lots":[{"count":1,"length":100,"width":80,"height":92,"grams":100300,"is_weight_total":false},{"count":3,"length":80,"width":60,"height":56,"grams":64900,"is_weight_total":false}]},"seed":409,"reply":{"quoted":{"weight":8850000,"price":144228}}},
{"number":11,"job":{"card":{"divisor":"express","increment":"half_kg","minimum":11000,"rates":[920,736,574,482,385],"fuel_percent":0},"lots":[{"count":3,"length":45,"width":35,"height":13,"grams":10900,"is_weight_total":true}]},"seed":410,"reply":{"quoted":{"weight":375000,"price":11500}}},
{"number":12,"job":{"card":{"divisor":"standard","increment":"half_kg","minimum":11000,"rates":[729,590,519,451,356],"fuel_percent":17},"lots":[{"count":1,"length":45,"width":35,"height":14,"grams":3500,"is_weight_total":false},{"count":2,"length":30,"width":20,"height":28,"grams":3100,"is_weight_total":false}]},"seed":411,"reply":{"quoted":{"weight":300000,"price":12870}}},
{"number":13,"job":{"card":{"divisor":"express","increment":"half_kg","minimum":11000,"rates":[913,712,562,477,376],"fuel_percent":0},"lots":[{"count":7,"length":90,"width":70,"height":65,"grams":530100,"is_weight_total":true}]},"seed":412,"reply":{"quoted":{"weight":17205000,"price":215636}}},
{"number":14,"job":{"card":{"divisor":"standard","increment":"half_kg","minimum":11000,"rates":[570,495,415,365,313],"fuel_percent":9},"lots":[{"count":5,"length":100,"width":80,"height":65,"grams":79700,"is_weight_total":false}]},"seed":413,"reply":{"quoted":{"weight":13005000,"price":170585}}},
{"number":15,"job":{"card":{"divisor":"standard","increment":"half_kg","minimum":11500,"rates":[813,682,566,464,408],"fuel_percent":21},"lots":[{"count":3,"length":35,"width":25,"height":26,"grams":2000,"is_weight_total":false},{"count":1,"length":50,"width":40,"height":19,"grams":8300,"is_weight_total":false}]},"seed":414,"reply":{"quoted":{"weight":540000,"price":17707}}},
{"number":16,"job":{"card":{"divisor":"express","increment":"whole_kg","minimum":10000,"rates":[703,597,495,435,369],"fuel_percent":0},"lots":[{"count":2,"length":45,"width":35,"height":13,"grams":4400,"is_weight_total":false},{"count":1,"length":40,"width":30,"height":14,"grams":4100,"is_weight_total":false}]},"seed":415,"reply":{"quoted":{"weight":390000,"price":10000}}},
{"number":17,"job":{"card":{"divisor":"standard","increment":"half_kg","minimum":10500,"rates":[610,530,418,355,308],"fuel_percent":0},"lots":[{"count":7,"length":100,"width":80,"height":36,"grams":242600,"is_weight_total":true},{"count":2,"length":100,"width":80,"height":88,"grams":95300,"is_weight_total":false}]},"seed":416,"reply":{"quoted":{"weight":17130000,"price":175868}}},
{"number":18,"job":{"card":{"divisor":"standard","increment":"half_kg","minimum":13000,"rates":[624,524,413,330,277],"fuel_percent":0},"lots":[{"count":5,"length":90,"width":70,"height":59,"grams":79700,"is_weight_total":false}]},"seed":417,"reply":{"quoted":{"weight":11955000,"price":131505}}},
{"number":19,"job":{"card":{"divisor":"standard","increment":"half_kg","minimum":8500,"rates":[775,620,496,431,357],"fuel_percent":8},"lots":[{"count":2,"length":60,"width":40,"height":50,"grams":22700,"is_weight_total":false}]},"seed":418,"reply":{"quoted":{"weight":1365000,"price":30467}}},
{"number":20,"job":{"card":{"divisor":"standard","increment":"whole_kg","minimum":14000,"rates":[790,639,504,418,326],"fuel_percent":19},"lots":[{"count":2,"length":30,"width":20,"height":26,"grams":7400,"is_weight_total":true},{"count":1,"length":50,"width":40,"height":16,"grams":4300,"is_weight_total":false}]},"seed":419,"reply":{"quoted":{"weight":360000,"price":16660}}}]}
