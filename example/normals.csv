station,month,mean,max
valley,3,3.8,9.8
valley,4,8.6,14.6
valley,5,13.5,19.5
valley,6,17.3,23.3
valley,7,19.0,25.0
valley,8,18.0,24.0
valley,9,14.6,20.6
valley,10,9.9,15.9
valley,11,4.9,10.9
