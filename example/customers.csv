name,pole,phase,load
Adeyemi compound,Market,A,compound
Barber,Market,B,kiosk
Phone kiosk,Market,C,kiosk
Okafor compound,Church,B,compound
Bello compound,Church,C,compound
Musa home,Riverside,A,home
Eze home,Riverside,B,home
Danjuma home,Riverside,C,home
Yusuf home,Farm road,A,home
Teacher's home,School,A,home
Clinic,Clinic,B,freezer
