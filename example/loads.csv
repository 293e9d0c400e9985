hour,home,compound,kiosk,freezer,mill
00:00,40,150,0,400,0
01:00,40,140,0,380,0
02:00,40,140,0,360,0
03:00,40,140,0,360,0
04:00,40,150,0,360,0
05:00,80,260,0,380,0
06:00,140,420,0,420,0
07:00,120,380,100,480,0
08:00,60,220,200,560,2500
09:00,50,200,250,640,4500
10:00,50,200,250,720,5000
11:00,60,240,300,800,5000
12:00,80,300,300,860,3000
13:00,80,300,300,900,1000
14:00,70,280,300,900,4000
15:00,70,260,300,860,4500
16:00,80,300,350,800,3500
17:00,120,420,400,720,1500
18:00,240,760,450,660,0
19:00,350,980,450,620,0
20:00,330,1020,350,560,0
21:00,260,820,150,500,0
22:00,140,460,0,460,0
23:00,60,220,0,420,0
