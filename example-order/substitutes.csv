item,quantity,substitute,substitute quantity,suits
Milk,1000,Milk powder,125,standard / vegetarian
Tomatoes,400,Tinned tomatoes,1,all
Beef,1,Chicken,1,standard
Chicken,1,Beef,1,standard
