cable,ohms_per_km,naira_per_metre
ABC 16,1.91,2100
ABC 25,1.2,3000
ABC 35,0.868,4000
ABC 50,0.641,5400
ABC 70,0.443,7300
