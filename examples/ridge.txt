# A ridge with two summits, and a notch between them.
# Meters to the right of straight ahead, and meters above the valley floor.
-16000 0
-14824 191
-14046 332
-13019 512
-12000 650
-10727 823
-9810 1012
-9000 1050
-8195 944
-7000 900
-6884 948
-6784 978
-6649 957
-6527 999
-6357 1145
-6277 1129
-6151 1109
-6015 1147
-5872 1136
-5753 1203
-5634 1251
-5519 1276
-5400 1330
-5319 1303
-5219 1315
-5098 1334
-5004 1359
-4837 1325
-4719 1316
-4622 1266
-4463 1234
-4300 1120
-4200 1146
-4124 1184
-4018 1196
-3858 1244
-3689 1329
-3582 1352
-3502 1345
-3385 1389
-3222 1440
-3100 1520
-3028 1514
-2925 1490
-2828 1445
-2689 1391
-2521 1324
-2386 1321
-2300 1290
-2144 1414
-2023 1531
-1938 1601
-1861 1649
-1761 1737
-1613 1761
-1500 1800
-1391 1716
-1229 1576
-1085 1529
-998 1490
-900 1450
-742 1513
-595 1515
-512 1517
-400 1560
-255 1440
-153 1410
-71 1348
23 1281
150 1130
307 1206
475 1358
563 1436
700 1490
777 1493
875 1463
993 1408
1100 1380
1192 1426
1332 1538
1496 1640
1650 1680
1753 1583
1919 1471
2006 1410
2098 1389
2268 1304
2388 1238
2500 1220
2625 1278
2730 1317
2874 1353
2941 1348
3050 1292
3187 1343
3300 1330
3405 1346
3529 1299
3622 1267
3762 1212
3893 1225
3991 1192
4076 1175
4173 1137
4267 1111
4368 1051
4500 940
4571 960
4678 973
4842 985
4947 1023
5030 1063
5146 1063
5269 1105
5399 1104
5479 1124
5600 1120
5705 1107
5800 1054
5964 1000
6128 944
6222 971
6336 981
6481 964
6634 884
6726 846
6835 783
6998 787
7119 736
7236 708
7344 703
7500 700
7647 730
7830 831
8099 810
8532 749
10000 820
11464 562
12127 472
13000 400
13725 382
14591 186
16000 0
