batch,arrives,kg,grade,age
Uva,09:30,600,green,2h
Dimbula,09:45,480.5,green,3h
Kandy,13:00,520,green,1h30m
Ruhuna,16:30,300,green,4h
