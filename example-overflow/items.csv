item,unit,store,litres each,pack
Beef,g,Freezer,0.0015,1000
Chicken,g,Freezer,0.0015,1000
Bream,g,Freezer,0.0015,500
Eggs,egg,Cold room,0.1,30
Milk,ml,Cold room,0.0012,1000
Lettuce,g,Cold room,0.004,
Tomatoes,g,Cold room,0.002,
Milk powder,g,none,,
Tinned tomatoes,tin,none,,
Lentils,g,none,,
Oats,g,none,,
Rice,g,none,,
