day,meal,diets,item,per guest
daily,breakfast,all,Oats,60
daily,breakfast,standard / vegetarian,Eggs,2
daily,breakfast,standard / vegetarian,Milk,200
daily,lunch,all,Lettuce,50
daily,lunch,all,Tomatoes,100
daily,lunch,all,Rice,70
daily,dinner,all,Rice,80
daily,dinner,vegetarian / vegan,Lentils,100
Mon,dinner,standard,Beef,220
Tue,dinner,standard,Chicken,250
Wed,dinner,standard,Bream,220
Thu,dinner,standard,Beef,220
Fri,dinner,standard,Chicken,250
Sat,dinner,standard,Beef,300
Sun,dinner,standard,Chicken,250
2027-03-13,dinner,standard,Bream,100
