seam,length_mm,pass,min_kj_mm,max_kj_mm
101,400,1,0.8,1.2
101,400,2,1.2,1.8
102,300,1,0.8,1.2
102,300,2,1.2,1.8
