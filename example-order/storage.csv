store,litres
Freezer,40
Cold room,120
