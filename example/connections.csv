from,to
canal,Top
canal,East
Top,Middle
Middle,Hollow
East,Hollow
Hollow,ditch
