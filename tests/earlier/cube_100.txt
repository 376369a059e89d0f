7880599 7880548
[-60, -1, 22]
[-86, -80, 71]
[-62, 96, -21]
[-48, 98, 39]
[-88, 96, -52]
[-40, 11, -62]
[88, -28, -21]
[21, -5, 58]
[-43, 6, 80]
[89, 53, -92]
[-77, -85, 27]
[-18, -88, 72]
[33, 72, 42]
[21, 74, -98]
[5, -83, 54]
[-97, -58, 77]
[-72, -24, -82]
[-94, 61, -74]
[80, 46, -20]
[97, -33, 42]
[8, -1, -54]
[73, 85, 42]
[-44, 4, -74]
[63, 53, 13]
[-31, 46, -3]
[4, 93, 60]
[65, -13, -43]
[-57, -99, -8]
[86, -60, 99]
[63, -81, -61]
[-45, -39, -73]
[-47, -24, 93]
[22, -26, -26]
[1, 81, -99]
[64, 9, 74]
[-85, 50, -93]
[68, -26, -61]
[79, 78, -58]
[79, 29, 88]
[-14, 9, 79]
[-18, 61, -68]
[79, 9, 7]
[-89, -8, -74]
[14, -52, 94]
[-94, -13, 54]
[90, -93, -53]
[23, -30, 83]
[44, -85, -59]
[-23, -79, 88]
[42, 82, 15]
[-5, 55, 33]
[-37, -25, -14]
[-67, -4, 13]
[-52, -64, 63]
[62, -14, 99]
[68, -71, 84]
[-35, -50, 10]
[-5, -35, -64]
[-62, -60, 48]
[7, 48, 61]
[-45, -42, -27]
[38, 91, -2]
[17, 89, 46]
[31, 3, -88]
[79, -81, -21]
[-27, 66, 44]
[-40, -92, 59]
[-92, 16, -1]
[-58, -78, -68]
[-33, -60, -3]
[-64, 63, 94]
[27, -14, 36]
[64, -66, 49]
[-60, 81, -64]
[-21, -72, -44]
[52, -33, 37]
[-20, -27, 99]
[-42, -9, -8]
[-84, -16, -30]
[32, -43, -16]
[42, 18, -25]
[58, 32, -11]
[-53, 19, 1]
[42, -78, -21]
[-82, 69, -11]
[39, 20, -90]
[7, 50, -31]
[-44, 12, -43]
[-17, -74, 44]
[90, 1, 37]
[-32, 96, 21]
[4, -19, -27]
[94, -67, 70]
[95, 75, -6]
[84, -68, 82]
[50, -72, -60]
[98, 83, -48]
[72, 37, 96]
[49, 17, -61]
[-26, 79, 23]
