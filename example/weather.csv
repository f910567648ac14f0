station,date,mean,max,estimated
valley,2026-04-01,6.6,11.6,
valley,2026-04-02,7.8,11.6,
valley,2026-04-03,9.6,17.2,
valley,2026-04-04,9.9,16.9,
valley,2026-04-05,9.5,15.1,
valley,2026-04-06,7.7,12.0,
valley,2026-04-07,8.3,12.4,
valley,2026-04-08,9.2,16.8,
valley,2026-04-09,10.8,17.8,
valley,2026-04-10,7.0,10.9,
valley,2026-04-11,6.5,13.2,
valley,2026-04-12,9.9,17.2,
valley,2026-04-13,10.4,16.4,
valley,2026-04-14,9.5,15.9,
valley,2026-04-15,8.3,13.7,
valley,2026-04-16,8.7,12.2,
valley,2026-04-17,12.8,18.5,
valley,2026-04-18,10.4,14.9,
valley,2026-04-19,12.6,20.0,
valley,2026-04-20,10.5,17.8,
valley,2026-04-21,8.5,14.5,
valley,2026-04-22,9.1,14.2,
valley,2026-04-23,10.6,17.6,
valley,2026-04-24,12.2,15.4,
valley,2026-04-25,14.6,19.0,
valley,2026-04-26,14.5,20.1,
valley,2026-04-27,11.8,19.8,
valley,2026-04-28,12.1,16.1,
valley,2026-04-29,10.9,17.1,
valley,2026-04-30,12.0,16.4,
valley,2026-05-01,10.0,14.6,
valley,2026-05-02,13.4,19.2,
valley,2026-05-03,13.9,17.2,
valley,2026-05-04,13.1,17.2,
valley,2026-05-05,13.3,17.5,
valley,2026-05-06,10.5,15.1,
valley,2026-05-07,12.3,15.5,
valley,2026-05-08,14.6,21.1,
valley,2026-05-09,18.3,24.9,
valley,2026-05-10,13.9,21.7,
valley,2026-05-11,15.5,23.3,
valley,2026-05-12,15.3,22.1,
valley,2026-05-13,10.9,17.0,
valley,2026-05-14,14.5,21.6,
valley,2026-05-15,14.1,19.3,
valley,2026-05-16,15.5,19.2,
valley,2026-05-17,11.5,16.2,
valley,2026-05-18,16.0,19.1,
valley,2026-05-19,16.9,23.8,
valley,2026-05-20,16.7,21.5,
valley,2026-05-21,16.1,24.0,
valley,2026-05-22,16.8,21.9,
valley,2026-05-23,16.6,19.9,
valley,2026-05-24,17.0,20.9,
valley,2026-05-25,16.2,19.4,
valley,2026-05-26,15.1,20.6,
valley,2026-05-27,15.5,19.1,
valley,2026-05-28,22.7,28.3,
valley,2026-05-29,21.1,29.0,
valley,2026-05-30,17.7,23.1,
valley,2026-05-31,17.5,20.7,
valley,2026-06-01,19.3,24.4,
valley,2026-06-02,18.6,25.8,
valley,2026-06-03,22.3,27.8,
valley,2026-06-04,22.3,26.5,
valley,2026-06-05,21.1,25.1,
valley,2026-06-06,20.4,24.1,
valley,2026-06-07,23.5,26.8,
valley,2026-06-08,24.1,32.0,
valley,2026-06-09,21.0,26.0,
valley,2026-06-10,22.4,29.4,
valley,2026-06-11,19.3,26.1,
valley,2026-06-12,18.0,22.1,
valley,2026-06-13,18.1,25.4,
valley,2026-06-14,21.8,26.5,
valley,2026-06-15,18.0,24.3,
valley,2026-06-16,19.0,26.1,
valley,2026-06-17,16.1,21.7,
valley,2026-06-18,15.1,19.4,
valley,2026-06-19,13.6,21.2,
valley,2026-06-20,15.9,23.7,true
valley,2026-06-21,16.5,24.3,true
valley,2026-06-22,16.9,24.4,true
valley,2026-06-23,17.0,20.6,true
valley,2026-06-24,20.5,23.8,true
