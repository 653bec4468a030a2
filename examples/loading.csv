batch,arrives,kg,grade,age,place
Uva,06:00,120,withered,15h,waiting
Kandy,06:10,200,withered,16h,waiting
