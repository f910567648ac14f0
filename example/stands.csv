stand,station,elevation,exposure
sunny-slope,valley,520,south
shady-slope,valley,520,north
mill-road,valley,700,west
high-pass,valley,1350,east
