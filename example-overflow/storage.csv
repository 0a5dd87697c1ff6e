store,litres,overflow
Freezer,40,Chest freezer
Cold room,120,
Chest freezer,10,
