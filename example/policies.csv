category,from_price,below_price,min_margin,max_move,endings
,,5.00,,25,"29,49,79,99"
,100.00,,,,99
tools,,,35,,
clearance,,,0,50,97
