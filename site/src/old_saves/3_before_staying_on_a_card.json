{"progress":{"standings":[["pieces",{"run":10,"slips":0}],["bulk",{"run":8,"slips":0}],["band",{"run":5,"slips":0}],["rounding",{"run":10,"slips":0}],["breaks",{"run":3,"slips":0}],["fuel",{"run":9,"slips":0}],["units",{"run":3,"slips":1}],["greater",{"run":7,"slips":0}],["minimum",{"run":2,"slips":0}]],"owed":[]},
"current":{"number":21,"job":{"card":{"divisor":"standard","increment":"half_kg","minimum":12000,"rates":[625,506,399,347,274],"fuel_percent":0},"lots":[{"stet_version":2,"count":5,"length":40,"width":30,"height":20,"side_unit":"centimeters","stated":{"grams":3800},"is_weight_total":false}]},"seed":720,"reply":"waiting"},
"past":[
{"number":1,"job":{"card":{"divisor":"standard","increment":"half_kg","minimum":9000,"rates":[764,641,544,456,360],"fuel_percent":0},"lots":[{"stet_version":2,"count":3,"length":100,"width":80,"height":77,"side_unit":"centimeters","stated":{"grams":82600},"is_weight_total":false}]},"seed":1,"reply":{"quoted":{"weight":9240000,"price":140448}}},
{"number":2,"job":{"card":{"divisor":"standard","increment":"half_kg","minimum":12000,"rates":[714,564,451,369,291],"fuel_percent":0},"lots":[{"stet_version":2,"count":6,"length":30,"width":20,"height":24,"side_unit":"centimeters","stated":{"grams":12700},"is_weight_total":true}]},"seed":701,"reply":{"quoted":{"weight":390000,"price":12000}}},
{"number":3,"job":{"card":{"divisor":"standard","increment":"half_kg","minimum":10000,"rates":[897,762,594,522,422],"fuel_percent":0},"lots":[{"stet_version":2,"count":1,"length":100,"width":80,"height":35,"side_unit":"centimeters","stated":{"grams":41200},"is_weight_total":false}]},"seed":702,"reply":{"quoted":{"weight":1410000,"price":35814}}},
{"number":4,"job":{"card":{"divisor":"standard","increment":"half_kg","minimum":8500,"rates":[869,738,583,501,400],"fuel_percent":21},"lots":[{"stet_version":2,"count":5,"length":50,"width":40,"height":23,"side_unit":"centimeters","stated":{"grams":6900},"is_weight_total":false}]},"seed":703,"reply":{"quoted":{"weight":1155000,"price":40184}}},
{"number":5,"job":{"card":{"divisor":"express","increment":"whole_kg","minimum":9000,"rates":[649,532,420,369,291],"fuel_percent":0},"lots":[{"stet_version":2,"count":5,"length":18,"width":14,"height":15,"side_unit":"inches","stated":{"pounds":24},"is_weight_total":false},{"stet_version":2,"count":7,"length":18,"width":14,"height":7,"side_unit":"inches","stated":{"pounds":55},"is_weight_total":true}]},"seed":704,"reply":{"quoted":{"weight":3150000,"price":44100}}},
{"number":6,"job":{"card":{"divisor":"standard","increment":"whole_kg","minimum":7500,"rates":[787,613,484,416,336],"fuel_percent":15},"lots":[{"stet_version":2,"count":2,"length":24,"width":16,"height":20,"side_unit":"inches","stated":{"pounds":76},"is_weight_total":true},{"stet_version":2,"count":7,"length":20,"width":16,"height":7,"side_unit":"inches","stated":{"pounds":24},"is_weight_total":false}]},"seed":705,"reply":{"quoted":{"weight":3330000,"price":61783}}},
{"number":7,"job":{"card":{"divisor":"express","increment":"half_kg","minimum":12500,"rates":[543,461,364,305,256],"fuel_percent":13},"lots":[{"stet_version":2,"count":2,"length":35,"width":25,"height":32,"side_unit":"centimeters","stated":{"grams":2400},"is_weight_total":false},{"stet_version":2,"count":1,"length":40,"width":30,"height":31,"side_unit":"centimeters","stated":{"grams":10500},"is_weight_total":false}]},"seed":706,"reply":"gave_up"},
{"number":8,"job":{"card":{"divisor":"standard","increment":"half_kg","minimum":14000,"rates":[684,581,464,361,281],"fuel_percent":17},"lots":[{"stet_version":2,"count":1,"length":24,"width":16,"height":9,"side_unit":"inches","stated":{"pounds":38},"is_weight_total":false},{"stet_version":2,"count":3,"length":45,"width":35,"height":13,"side_unit":"centimeters","stated":{"grams":2500},"is_weight_total":false}]},"seed":707,"reply":{"quoted":{"weight":750000,"price":20007}}},
{"number":9,"job":{"card":{"divisor":"standard","increment":"whole_kg","minimum":9000,"rates":[654,575,500,395,316],"fuel_percent":0},"lots":[{"stet_version":2,"count":4,"length":30,"width":20,"height":23,"side_unit":"centimeters","stated":{"grams":2100},"is_weight_total":false}]},"seed":708,"reply":{"quoted":{"weight":300000,"price":9000}}},
{"number":10,"job":{"card":{"divisor":"standard","increment":"half_kg","minimum":8000,"rates":[777,644,553,470,380],"fuel_percent":0},"lots":[{"stet_version":2,"count":1,"length":40,"width":30,"height":33,"side_unit":"centimeters","stated":{"grams":8200},"is_weight_total":false}]},"seed":709,"reply":{"quoted":{"weight":255000,"price":8000}}},
{"number":11,"job":{"card":{"divisor":"standard","increment":"whole_kg","minimum":11500,"rates":[782,633,557,490,406],"fuel_percent":0},"lots":[{"stet_version":2,"count":4,"length":40,"width":32,"height":13,"side_unit":"inches","stated":{"pounds":282},"is_weight_total":true},{"stet_version":2,"count":8,"length":60,"width":40,"height":33,"side_unit":"centimeters","stated":{"grams":17300},"is_weight_total":false}]},"seed":710,"reply":{"quoted":{"weight":12630000,"price":203000}}},
{"number":12,"job":{"card":{"divisor":"standard","increment":"whole_kg","minimum":10000,"rates":[780,686,569,489,391],"fuel_percent":0},"lots":[{"stet_version":2,"count":8,"length":80,"width":60,"height":65,"side_unit":"centimeters","stated":{"pounds":109},"is_weight_total":false}]},"seed":711,"reply":{"quoted":{"weight":12480000,"price":195500}}},
{"number":13,"job":{"card":{"divisor":"standard","increment":"half_kg","minimum":7500,"rates":[746,649,519,404,327],"fuel_percent":9},"lots":[{"stet_version":2,"count":2,"length":14,"width":10,"height":14,"side_unit":"inches","stated":{"pounds":27},"is_weight_total":true}]},"seed":712,"reply":{"quoted":{"weight":375000,"price":10164}}},
{"number":14,"job":{"card":{"divisor":"standard","increment":"half_kg","minimum":10500,"rates":[625,537,456,401,348],"fuel_percent":0},"lots":[{"stet_version":2,"count":4,"length":18,"width":14,"height":5,"side_unit":"inches","stated":{"grams":3700},"is_weight_total":false}]},"seed":713,"reply":"gave_up"},
{"number":15,"job":{"card":{"divisor":"express","increment":"half_kg","minimum":12500,"rates":[591,502,421,328,268],"fuel_percent":9},"lots":[{"stet_version":2,"count":1,"length":60,"width":40,"height":42,"side_unit":"centimeters","stated":{"grams":26000},"is_weight_total":false}]},"seed":714,"reply":{"quoted":{"weight":780000,"price":16749}}},
{"number":16,"job":{"card":{"divisor":"standard","increment":"half_kg","minimum":9000,"rates":[828,703,604,519,446],"fuel_percent":10},"lots":[{"stet_version":2,"count":4,"length":40,"width":30,"height":15,"side_unit":"centimeters","stated":{"grams":10400},"is_weight_total":true}]},"seed":715,"reply":{"quoted":{"weight":315000,"price":9900}}},
{"number":17,"job":{"card":{"divisor":"standard","increment":"whole_kg","minimum":8000,"rates":[777,629,553,431,349],"fuel_percent":14},"lots":[{"stet_version":2,"count":1,"length":50,"width":40,"height":40,"side_unit":"centimeters","stated":{"pounds":24},"is_weight_total":false}]},"seed":716,"reply":{"quoted":{"weight":420000,"price":12401}}},
{"number":18,"job":{"card":{"divisor":"express","increment":"half_kg","minimum":11000,"rates":[622,541,454,358,289],"fuel_percent":21},"lots":[{"stet_version":2,"count":3,"length":80,"width":60,"height":34,"side_unit":"centimeters","stated":{"grams":37000},"is_weight_total":false}]},"seed":717,"reply":{"quoted":{"weight":3330000,"price":60977}}},
{"number":19,"job":{"card":{"divisor":"standard","increment":"half_kg","minimum":10500,"rates":[563,495,425,365,299],"fuel_percent":8},"lots":[{"stet_version":2,"count":2,"length":70,"width":50,"height":36,"side_unit":"centimeters","stated":{"grams":9600},"is_weight_total":true}]},"seed":718,"reply":{"quoted":{"weight":1260000,"price":24057}}},
{"number":20,"job":{"card":{"divisor":"standard","increment":"half_kg","minimum":13500,"rates":[664,524,424,360,298],"fuel_percent":9},"lots":[{"stet_version":2,"count":2,"length":50,"width":40,"height":37,"side_unit":"centimeters","stated":{"grams":12700},"is_weight_total":false}]},"seed":719,"reply":{"quoted":{"weight":765000,"price":18456}}}]}
