item,quantity,expires
Beef,4500,2027-04-15
Chicken,6000,2027-04-01
Bream,2500,2027-03-20
Eggs,190,2027-03-18
Milk,12000,2027-03-05
Lettuce,5000,2027-03-03
Tomatoes,6000,2027-03-08
Milk powder,2000,2027-11-30
Tinned tomatoes,24,never
Lentils,5000,never
Oats,12000,2027-09-30
Rice,30000,never
