station,elevation
valley,450
