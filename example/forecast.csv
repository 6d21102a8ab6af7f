date,rain_mm,evaporation_mm,canal_m3
2027-06-01,0,5,150
2027-06-02,0,5.5,0
2027-06-03,0,6,0
2027-06-04,0,6,0
2027-06-05,0,6,20
2027-06-06,0,5,250
2027-06-07,85,2,250
2027-06-08,12,3,250
2027-06-09,0,4,250
