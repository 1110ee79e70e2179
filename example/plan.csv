action,name,x,y
close,Downtown,,
move,Riverside,10,8
open,Harbor,35,22
