turnout,length_m,storage_m2,routing
Mill Lateral,2400,14400,12
Orchard,3100,18600,11.5
,900,5000,10
Sand Hollow,4200,21000,9
Baker Ditch,2750,12400,7.25
Tail End,3600,12600,5
