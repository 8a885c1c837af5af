# A cabinet whose fan stalls between 35 and 45 degrees.
# temperature  duty  cooling in watts
20             20    40
35             40    130
45             60    100
50             70    160
60             80    160
70             100   300
