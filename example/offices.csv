name,x,y
Downtown,12,12
Mill Road,22,20
Eastgate,32,10
Riverside,6,4
Hillcrest,4,22
