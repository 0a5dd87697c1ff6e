delivery,due,first meal,item,quantity,expires
Maun truck,2027-03-05,dinner,Beef,12000,90 days
Maun truck,2027-03-05,dinner,Chicken,9000,60 days
Maun truck,2027-03-05,dinner,Bream,4000,30 days
Maun truck,2027-03-05,dinner,Eggs,?,21 days
Maun truck,2027-03-05,dinner,Milk,18000,7 days
Maun truck,2027-03-05,dinner,Lettuce,?,5 days
Maun truck,2027-03-05,dinner,Tomatoes,9000,7 days
Supply flight,2027-03-11,lunch,Lettuce,?,5 days
Supply flight,2027-03-11,lunch,Tomatoes,4000,7 days
