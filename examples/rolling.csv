batch,arrives,kg,grade,age
Uva,06:00,200,withered,16h
