ticket,outline,buffer
fence,"POLYGON ((10 10, 20 10, 20 12, 10 12, 10 10))",
driveway,"POLYGON ((30 40, 36 40, 36 48.5, 30 48.5, 30 40))",
basement,"POLYGON ((60 45, 80 45, 80 75, 60 75, 60 45))",
trench,"LINESTRING (90 70, 130 70)",1
pond,"POLYGON ((10 60, 20 80, 20 60, 10 80, 10 60))",
pole,POINT (50 52),0.5
