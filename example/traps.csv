stand,first_day,last_day,beetles
sunny-slope,2026-04-08,2026-04-14,12
sunny-slope,2026-04-15,2026-04-21,1840
sunny-slope,2026-06-03,2026-06-09,960
shady-slope,2026-04-29,2026-05-05,1210
high-pass,2026-05-27,2026-06-02,35
