name,pole,load
Nwosu home,Riverside,home
Cassava mill,Market,mill
Freezer shop,Church,freezer
Abubakar compound,Clinic,compound
Ojo compound,Riverside,compound
Garba home,Farm road,home
