13333 13283
[93, 29]
[159, 80]
[189, 130]
[195, 128]
[189, 118]
[99, 49]
[165, 122]
[90, 71]
[145, 71]
[178, 158]
[157, 112]
[166, 43]
[123, 112]
[196, 64]
[152, 68]
[191, 32]
[150, 62]
[182, 125]
[143, 143]
[191, 142]
[81, 52]
[158, 98]
[129, 38]
[101, 17]
[64, 34]
[181, 20]
[105, 79]
[198, 25]
[199, 193]
[147, 35]
[126, 98]
[181, 170]
[30, 28]
[199, 53]
[130, 14]
[181, 68]
[113, 10]
[141, 74]
[167, 164]
[143, 5]
[114, 44]
[141, 49]
[168, 38]
[185, 4]
[182, 97]
[180, 158]
[153, 149]
[158, 26]
[167, 124]
[150, 64]
[83, 74]
[47, 29]
[110, 50]
[103, 97]
[199, 181]
[156, 136]
[72, 65]
[104, 94]
[98, 46]
[98, 29]
[62, 19]
[175, 89]
[169, 131]
[167, 77]
[147, 65]
[109, 34]
[177, 124]
[176, 155]
[139, 16]
[94, 80]
[184, 158]
[48, 5]
[109, 28]
[147, 82]
[123, 97]
[77, 4]
[199, 140]
[57, 10]
[154, 70]
[59, 50]
[57, 38]
[90, 29]
[79, 5]
[139, 67]
[149, 44]
[173, 31]
[73, 68]
[61, 11]
[128, 127]
[171, 115]
[189, 157]
[35, 7]
[182, 173]
[186, 40]
[154, 130]
[124, 20]
[195, 5]
[191, 13]
[98, 50]
[142, 64]
