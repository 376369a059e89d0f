3333 3283
[47, 29]
[11, 5]
[94, 86]
[97, 83]
[94, 83]
[50, 34]
[83, 10]
[46, 25]
[73, 13]
[89, 53]
[79, 14]
[83, 32]
[62, 41]
[98, 19]
[76, 47]
[95, 62]
[75, 47]
[91, 44]
[72, 37]
[95, 89]
[42, 17]
[79, 55]
[65, 25]
[51, 40]
[34, 17]
[90, 65]
[54, 2]
[99, 7]
[99, 97]
[74, 13]
[64, 16]
[91, 13]
[20, 11]
[99, 64]
[65, 59]
[90, 79]
[57, 40]
[71, 32]
[84, 28]
[72, 14]
[58, 22]
[71, 29]
[84, 40]
[92, 62]
[91, 43]
[90, 59]
[6, 4]
[79, 49]
[84, 22]
[75, 64]
[44, 5]
[27, 26]
[56, 38]
[53, 31]
[99, 95]
[79, 2]
[39, 8]
[54, 5]
[51, 4]
[51, 1]
[34, 20]
[88, 7]
[85, 26]
[84, 16]
[74, 38]
[56, 17]
[89, 14]
[88, 68]
[70, 38]
[49, 29]
[92, 59]
[28, 28]
[56, 22]
[74, 47]
[63, 17]
[41, 23]
[99, 85]
[32, 29]
[77, 76]
[34, 4]
[33, 7]
[47, 34]
[42, 26]
[70, 59]
[75, 41]
[87, 2]
[40, 17]
[34, 32]
[15, 14]
[86, 28]
[95, 8]
[24, 22]
[91, 70]
[93, 31]
[78, 20]
[63, 44]
[97, 58]
[95, 65]
[14, 13]
[72, 28]
