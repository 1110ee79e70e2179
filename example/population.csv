x,y,people
5,1,17
11,1,63
14,1,63
23,1,29
26,1,67
29,1,98
32,1,89
35,1,61
38,1,24
2,4,47
5,4,64
8,4,187
11,4,218
14,4,230
17,4,106
20,4,70
23,4,52
26,4,103
29,4,199
32,4,288
35,4,184
38,4,66
2,7,63
5,7,116
8,7,377
11,7,428
14,7,456
17,7,265
20,7,107
23,7,68
26,7,278
29,7,572
32,7,625
35,7,287
38,7,90
2,10,53
5,10,314
8,10,642
11,10,582
14,10,667
17,10,536
20,10,256
23,10,131
26,10,243
29,10,650
32,10,463
35,10,370
38,10,101
2,13,97
5,13,233
8,13,803
11,13,662
14,13,772
17,13,371
20,13,164
23,13,146
26,13,247
29,13,342
32,13,311
35,13,193
38,13,86
2,16,94
5,16,230
8,16,445
11,16,456
14,16,561
17,16,458
20,16,185
23,16,195
26,16,224
29,16,185
32,16,108
35,16,108
38,16,60
2,19,118
5,19,241
8,19,303
11,19,363
14,19,259
17,19,267
20,19,341
23,19,310
26,19,311
29,19,221
32,19,92
35,19,35
2,22,145
5,22,372
8,22,234
11,22,155
14,22,70
17,22,105
20,22,187
23,22,314
26,22,452
29,22,136
32,22,76
2,25,114
5,25,160
8,25,172
11,25,48
14,25,54
17,25,84
20,25,172
23,25,204
26,25,212
29,25,138
32,25,57
35,25,30
