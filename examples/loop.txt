traverse job-17
tolerance 20 1:10000
known MAST 1000.000 2500.000
known A 1000.000 2000.000
backsight MAST
station A 62-14-09 148.377
station B 262-31-34 121.906
station C 274-45-51 173.155
station D 276-34-54 129.352
station A 203-53-44
foresight MAST
