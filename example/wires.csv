from,to,metres,cable
plant,Market,220,ABC 25
Market,Church,160,ABC 25
Church,Riverside,240,ABC 16
Market,Farm road,180,ABC 16
plant,School,150,ABC 35
School,Clinic,200,ABC 16
