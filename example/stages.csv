stage,days,min_mm,max_mm
seedling,14,20,40
tillering,30,30,70
flowering,35,50,100
ripening,20,20,50
drying,10,0,0
