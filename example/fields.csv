field,area_m2,bund_mm,start_mm,seepage_mm,planted
Top,4000,200,55,3,2027-05-10
Middle,2500,180,45,2,2027-05-20
East,3000,180,40,6,2027-05-10
Hollow,1200,150,35,1,2027-05-28
