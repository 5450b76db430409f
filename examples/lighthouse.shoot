# Twelve scenes on the coast in May, with Sundays off.
weather sun cloud rain

day 2027-05-03  sun 50%  cloud 30%  rain 20%
day 2027-05-04  sun 60%  cloud 30%  rain 10%
day 2027-05-05  sun 30%  cloud 30%  rain 40%
day 2027-05-06  sun 10%  cloud 20%  rain 70%
day 2027-05-07  sun 20%  cloud 30%  rain 50%
day 2027-05-08  sun 40%  cloud 35%  rain 25%
day 2027-05-10  sun 55%  cloud 30%  rain 15%
day 2027-05-11  sun 50%  cloud 30%  rain 20%
day 2027-05-12  sun 40%  cloud 30%  rain 30%
day 2027-05-13  sun 35%  cloud 30%  rain 35%
day 2027-05-14  sun 35%  cloud 30%  rain 35%
day 2027-05-15  sun 40%  cloud 30%  rain 30%
day 2027-05-17  sun 40%  cloud 30%  rain 30%

# Days that could be bought.
spare 2027-05-09  sun 50%  cloud 30%  rain 20%
spare 2027-05-18  sun 40%  cloud 30%  rain 30%

scene Harbor chase      | sun cloud  | 2027-05-03..2027-05-07
scene Cliff picnic      | sun
scene Lighthouse dawn   | sun        | 2027-05-10..2027-05-13
scene Fish market       | sun cloud  | 2027-05-08 2027-05-14..2027-05-15
scene Churchyard        | cloud rain | 2027-05-05..2027-05-11
scene Ferry arrival     | sun cloud  | 2027-05-11..2027-05-17
scene Beach walk        | sun cloud
scene Coast road        | sun cloud

# The cover sets.
scene Pub argument      | any        | 2027-05-03..2027-05-12
scene Keeper's kitchen  | any
scene Attic letters     | any
scene Police station    | any
