sent_ms,received_ms
0,33.01
20,53.03
40,74.90
60,92.65
80,112.49
100,135.29
120,152.75
140,175.87
160,193.87
180,212.41
200,237.47
220,252.73
240,276.30
260,293.09
280,312.37
300,332.11
320,352.68
340,372.87
360,393.09
380,412.68
400,432.81
420,452.25
440,474.93
460,492.84
480,512.13
500,538.23
520,552.08
540,575.03
560,593.98
580,612.47
600,633.01
620,652.07
640,675.11
660,692.26
680,712.52
700,732.43
720,752.14
740,784.15
760,795.03
780,813.36
800,832.14
820,856.47
840,872.13
860,892.54
880,912.38
900,933.74
920,956.70
940,974.81
960,992.55
980,1017.25
1000,1035.29
1020,1053.58
1040,1072.71
1060,1092.24
1080,1114.29
1100,1132.36
1120,1152.21
1140,1173.78
1160,1192.59
1180,1212.12
1200,1235.42
1220,1253.70
1240,1274.33
1260,1295.07
1280,1312.16
1300,1333.45
1320,1352.40
1340,1373.59
1360,1395.62
1380,1413.07
1400,1432.64
1420,1452.31
1440,1476.45
1460,1496.02
1480,1516.38
1500,1535.74
1520,1552.49
1540,1572.45
1560,1593.69
1580,1612.14
1600,1633.46
1620,1652.29
1640,1673.01
1660,1694.10
1680,1712.89
1700,1736.98
1720,1755.23
1740,1772.44
1760,1794.31
1780,1812.45
1800,1836.79
1820,1853.01
1840,1873.18
1860,1894.27
1880,1912.20
1900,1935.69
1920,1958.28
1940,1973.52
1960,1995.01
1980,2014.27
2000,2034.08
2020,2057.42
2040,2076.71
2060,2092.69
2080,2123.45
2100,2133.19
2120,2153.23
2140,2173.73
2160,2193.08
2180,2212.51
2200,2240.99
2220,2252.93
2240,2272.68
2260,2295.19
2280,2312.89
2300,2335.31
2320,2358.59
2340,2372.53
2360,2392.95
2380,2421.99
2400,2434.61
2420,2458.29
2440,2473.84
2460,2493.80
2480,2515.92
2500,2532.57
2520,2553.19
2540,2573.00
2560,2592.26
2580,2618.65
2600,2635.98
2620,2653.82
2640,2672.62
2660,2694.66
2680,2713.17
2700,2733.99
2720,2757.07
2740,2776.77
2760,2794.22
2780,2814.39
2800,2834.19
2820,2856.67
2840,2874.38
2860,2893.73
2880,2912.40
2900,2933.81
2920,2952.68
2940,2977.02
2960,2999.92
2980,3012.24
3000,3034.19
3020,3052.31
3040,3073.14
3060,3095.63
3080,3114.10
3100,3139.62
3120,3152.96
3140,3174.69
3160,3192.29
3180,3212.90
3200,3234.23
3220,3254.19
3240,3272.32
3260,3297.18
3280,3312.44
3300,3332.46
3320,3354.48
3340,3372.51
3360,3401.54
3380,3415.98
3400,3432.98
3420,3457.02
3440,3472.67
3460,3495.19
3480,3512.35
3500,3540.42
3520,3561.51
3540,3578.53
3560,3599.98
3580,3614.72
3600,3632.51
3620,3653.59
3640,3673.19
3660,3695.13
3680,3712.79
3700,3732.73
3720,3753.20
3740,3772.72
3760,3792.78
3780,3815.79
3800,3833.68
3820,3854.85
3840,3873.25
3860,3893.49
3880,3915.37
3900,3932.56
3920,3956.81
3940,3973.81
3960,3994.15
3980,4012.36
4000,4032.62
4020,4052.99
4040,4074.34
4060,4094.58
4080,4117.83
4100,4133.87
4120,4156.30
4140,4172.59
4160,4201.14
4180,4214.15
4200,4236.48
4220,4255.41
4240,4272.95
4260,4296.36
4280,4313.01
4300,4336.72
4320,4352.35
4340,4376.07
4360,4392.52
4380,4413.02
4400,4435.76
4420,4457.48
4440,4472.36
4460,4493.46
4480,4514.56
4500,4533.95
4520,4553.51
4540,4575.23
4560,4593.01
4580,4614.42
4600,4632.71
4620,4653.48
4640,4675.22
4660,4692.94
4680,4713.69
4700,4734.11
4720,4758.70
4740,4778.58
4760,4793.11
4780,4813.14
4800,4833.07
4820,4853.14
4840,4873.18
4860,4892.59
4880,4912.40
4900,4934.52
4920,4952.96
4940,4972.95
4960,4993.08
4980,5012.60
5000,5042.47
5020,5054.03
5040,5073.26
5060,5093.31
5080,5113.75
5100,5135.03
5120,5153.39
5140,5173.08
5160,5195.09
5180,5213.18
5200,5233.42
5220,5257.49
5240,5275.97
5260,5294.95
5280,5314.37
5300,5333.24
5320,5354.41
5340,5372.84
5360,5393.30
5380,5416.15
5400,5432.46
5420,5453.70
5440,5472.74
5460,5494.96
5480,5519.88
5500,5539.45
5520,5553.30
5540,5575.53
5560,5594.66
5580,5612.86
5600,5632.48
5620,5653.18
5640,5675.40
5660,5696.10
5680,5712.57
5700,5735.01
5720,5755.66
5740,5772.84
5760,5795.64
5780,5813.78
5800,5834.19
5820,5853.29
5840,5873.05
5860,5893.29
5880,5913.44
5900,5933.82
5920,5956.27
5940,5976.21
5960,5994.91
5980,6017.48
6000,6032.85
6020,6053.98
6040,6074.15
6060,6093.11
6080,6114.14
6100,6137.71
6120,6155.51
6140,6174.85
6160,6194.60
6180,6216.81
6200,6233.23
6220,6252.70
6240,6276.01
6260,6295.84
6280,6317.34
6300,6334.33
6320,6356.82
6340,6372.93
6360,6392.87
6380,6412.58
6400,6433.76
6420,6452.89
6440,6475.95
6460,6497.41
6480,6515.79
6500,6532.76
6520,6557.17
6540,6573.87
6560,6593.46
6580,6614.42
6600,6632.91
6620,6653.30
6640,6672.90
6660,6693.25
6680,6714.91
6700,6732.65
6720,6756.02
6740,6773.13
6760,6792.81
6780,6813.63
6800,6833.46
6820,6852.82
6840,6875.46
6860,6893.73
6880,6912.77
6900,6934.50
6920,6952.68
6940,6972.63
6960,6995.28
6980,7013.60
7000,7037.72
7020,7053.61
7040,7074.19
7060,7096.77
7080,7115.22
7100,7132.94
7120,7153.16
7140,7174.46
7160,7192.79
7180,7216.51
7200,7232.84
7220,7254.05
7240,7272.94
7260,7293.25
7280,7314.58
7300,7334.68
7320,7353.29
7340,7377.36
7360,7395.41
7380,7414.53
7400,7433.44
7420,7454.42
7440,7473.69
7460,7494.00
7480,7516.53
7500,7535.37
7520,7558.29
7540,7573.97
7560,7594.47
7580,7613.52
7600,7634.03
7620,7653.46
7640,7674.24
7660,7693.77
7680,7712.88
7700,7736.45
7720,7753.33
7740,7774.72
7760,7793.13
7780,7814.63
7800,7832.97
7820,7855.79
7840,7877.23
7860,7896.10
7880,7914.06
7900,7935.24
7920,7953.01
7940,7976.09
7960,7992.93
7980,8014.35
8000,8034.94
8020,8053.91
8040,8074.03
8060,8099.06
8080,8112.66
8100,8135.78
8120,8155.09
8140,8174.20
8160,8195.74
8180,8214.06
8200,8234.00
8220,8254.90
8240,8273.33
8260,8295.16
8280,8313.15
8300,8336.86
8320,8353.22
8340,8373.06
8360,8394.83
8380,8413.98
8400,8433.19
8420,8453.03
8440,8473.30
8460,8493.39
8480,8516.00
8500,8532.86
8520,8553.36
8540,8577.94
8560,8594.66
8580,8617.28
8600,8633.12
8620,8655.32
8640,8673.83
8660,8696.00
8680,8712.74
8700,8734.21
8720,8753.55
8740,8774.46
8760,8795.56
8780,8812.83
8800,8833.07
8820,8852.97
8840,8879.56
8860,8895.24
8880,8915.84
8900,8936.96
8920,8956.10
8940,8976.90
8960,8993.71
8980,9013.48
9000,9035.46
9020,9057.29
9040,9074.74
9060,9093.23
9080,9114.99
9100,9133.55
9120,9156.17
9140,9174.92
9160,9196.28
9180,9213.01
9200,9233.63
9220,9253.27
9240,9276.25
9260,9293.03
9280,9313.16
9300,9332.99
9320,9352.92
9340,9373.46
9360,9393.68
9380,9414.41
9400,9434.49
9420,9453.15
9440,9474.75
9460,9493.26
9480,9514.61
9500,9532.88
9520,9553.31
9540,9575.62
9560,9595.58
9580,9614.81
9600,9634.28
9620,9654.96
9640,9675.16
9660,9693.73
9680,9713.42
9700,9736.80
9720,9753.60
9740,9774.46
9760,9795.43
9780,9820.92
9800,9834.19
9820,9858.70
9840,9874.14
9860,9898.87
9880,9914.99
9900,9933.65
9920,9953.70
9940,9974.30
9960,9993.91
9980,10015.05
10000,10034.30
10020,10055.96
10040,10073.09
10060,10095.30
10080,10114.86
10100,10133.52
10120,10159.23
10140,
10160,10201.27
10180,10216.69
10200,10233.29
10220,10254.47
10240,10274.21
10260,10293.34
10280,10315.66
10300,10333.78
10320,10354.16
10340,10374.20
10360,
10380,10416.59
10400,10436.12
10420,10452.92
10440,10475.39
10460,10493.24
10480,10515.88
10500,10538.54
10520,10554.94
10540,10573.61
10560,10595.74
10580,10613.10
10600,10634.36
10620,10653.27
10640,10674.16
10660,
10680,10714.23
10700,10734.27
10720,10753.13
10740,10774.23
10760,10794.10
10780,10813.42
10800,10833.00
10820,10856.96
10840,10876.95
10860,10893.26
10880,10915.01
10900,10933.57
10920,10954.28
10940,10975.58
10960,10996.26
10980,11013.55
11000,11036.68
11020,11056.69
11040,11076.61
11060,
11080,11114.40
11100,11133.49
11120,11155.96
11140,11174.81
11160,11195.05
11180,11214.75
11200,11233.45
11220,11253.86
11240,11274.80
11260,11296.30
11280,11320.02
11300,11334.21
11320,11355.93
11340,11375.14
11360,11394.25
11380,11414.59
11400,11434.63
11420,11454.57
11440,11478.64
11460,11500.51
11480,11517.49
11500,11532.96
11520,11553.84
11540,11574.48
11560,11594.47
11580,11613.74
11600,11633.09
11620,11655.66
11640,11680.43
11660,11693.51
11680,11713.27
11700,11735.06
11720,
11740,11774.53
11760,11795.14
11780,
11800,11835.67
11820,11854.23
11840,11876.38
11860,11893.72
11880,11913.54
11900,11935.94
11920,11958.71
11940,11973.06
11960,11993.45
11980,12013.83
12000,12033.79
12020,12054.47
12040,12073.17
12060,12094.28
12080,12114.02
12100,12133.74
12120,12153.01
12140,
12160,12194.63
12180,12215.59
12200,12236.46
12220,12253.87
12240,
12260,12297.18
12280,12313.63
12300,12336.10
12320,12354.72
12340,12376.30
12360,12394.37
12380,12413.29
12400,12434.97
12420,12453.77
12440,12474.43
12460,12495.93
12480,12513.99
12500,12534.92
12520,12554.08
12540,12573.19
12560,12593.42
12580,12613.28
12600,
12620,12653.63
12640,12673.04
12660,
12680,12715.17
12700,12733.41
12720,12755.45
12740,12773.16
12760,12793.11
12780,12815.77
12800,12835.07
12820,12856.27
12840,12875.04
12860,12895.01
12880,12920.70
12900,12938.32
12920,12955.64
12940,12973.16
12960,12994.31
12980,13014.00
13000,13033.08
13020,
13040,13076.57
13060,13093.43
13080,13113.13
13100,13144.19
13120,13157.57
13140,13175.77
13160,13194.91
13180,13216.37
13200,13233.23
13220,13253.32
13240,13275.12
13260,13295.46
13280,13316.02
13300,13334.82
13320,13353.73
13340,13374.73
13360,13400.35
13380,13417.46
13400,13433.48
13420,13453.24
13440,13474.68
13460,13493.64
13480,13514.02
13500,13533.99
13520,
13540,13573.33
13560,13594.73
13580,13613.86
13600,13639.18
13620,
13640,13673.21
13660,13695.32
13680,13713.65
13700,13733.96
13720,13755.22
13740,
13760,13793.88
13780,13815.14
13800,13834.96
13820,13854.24
13840,13875.46
13860,13898.49
13880,13917.90
13900,13933.59
13920,13954.71
13940,13973.42
13960,13996.89
13980,14015.74
14000,14036.62
14020,14055.46
14040,14074.76
14060,14098.58
14080,14116.08
14100,14137.93
14120,14153.94
14140,14173.43
14160,14193.87
14180,14213.96
14200,14233.96
14220,14257.17
14240,14277.76
14260,14295.07
14280,14313.30
14300,14334.90
14320,
14340,14373.24
14360,14394.18
14380,14413.66
14400,14437.34
14420,14453.66
14440,14478.27
14460,14495.07
14480,14514.46
14500,14536.19
14520,14555.44
14540,14575.64
14560,14595.57
14580,14614.62
14600,14636.98
14620,14657.67
14640,14674.84
14660,
14680,14714.19
14700,14733.27
14720,
14740,14773.96
14760,14796.78
14780,14814.89
14800,14833.23
14820,14854.61
14840,14873.43
14860,14893.22
14880,14914.44
14900,14934.02
14920,14954.28
14940,14977.29
14960,14993.42
14980,15014.45
15000,15033.61
15020,15058.00
15040,15074.52
15060,15096.10
15080,15114.04
15100,
15120,15154.85
15140,15175.84
15160,15196.91
15180,15217.42
15200,15236.10
15220,
15240,15274.41
15260,15293.76
15280,15313.82
15300,15333.83
15320,15353.36
15340,15373.66
15360,15399.18
15380,15417.85
15400,15437.94
15420,15453.37
15440,15473.99
15460,15496.98
15480,15513.76
15500,15536.81
15520,15554.24
15540,15573.75
15560,15593.44
15580,15613.70
15600,15636.68
15620,15656.55
15640,15679.56
15660,15693.36
15680,15716.32
15700,15738.02
15720,15755.74
15740,15773.65
15760,15794.34
15780,15815.56
15800,15834.78
15820,15853.98
15840,15873.85
15860,15893.67
15880,
15900,15933.93
15920,15955.66
15940,15973.72
15960,15994.40
15980,16013.94
16000,16033.43
16020,16053.96
16040,16073.29
16060,16094.80
16080,16117.64
16100,16134.25
16120,16155.30
16140,16174.57
16160,16193.97
16180,16214.96
16200,16242.19
16220,16254.67
16240,16274.95
16260,16300.85
16280,16314.30
16300,16333.50
16320,16354.82
16340,16374.81
16360,16395.39
16380,16413.65
16400,16436.00
16420,16453.32
16440,16474.37
16460,16494.14
16480,16514.11
16500,16533.78
16520,16554.43
16540,16577.08
16560,16594.49
16580,16613.97
16600,16636.93
16620,16653.80
16640,
16660,16693.40
16680,16713.82
16700,16734.68
16720,16753.55
16740,16773.61
16760,
16780,16814.80
16800,16833.88
16820,16854.98
16840,
16860,16893.99
16880,16915.89
16900,16936.96
16920,
16940,16974.80
16960,16993.58
16980,17016.64
17000,17035.38
17020,
17040,17073.54
17060,17103.19
17080,17113.96
17100,17133.40
17120,17153.76
17140,
17160,17195.45
17180,17217.65
17200,17240.98
17220,17254.24
17240,17276.24
17260,17293.91
17280,17314.14
17300,17334.33
17320,17354.99
17340,17377.94
17360,17393.50
17380,17416.51
17400,17433.97
17420,17457.53
17440,17475.02
17460,17493.85
17480,17513.76
17500,
17520,17558.98
17540,17573.61
17560,17596.51
17580,17616.51
17600,17636.99
17620,17657.73
17640,17674.15
17660,17694.29
17680,17714.02
17700,17735.61
17720,17754.40
17740,17775.25
17760,
17780,17814.08
17800,17836.53
17820,17857.37
17840,17873.57
17860,17893.69
17880,
17900,17939.80
17920,17954.34
17940,17974.21
17960,17998.67
17980,18014.19
18000,18136.76
18020,18134.34
18040,18158.62
18060,18183.64
18080,18208.92
18100,18221.07
18120,18236.45
18140,18263.90
18160,18302.37
18180,18325.87
18200,18316.09
18220,18355.47
18240,18353.12
18260,18391.83
18280,18409.09
18300,18439.70
18320,18508.86
18340,18466.31
18360,18473.17
18380,18521.24
18400,18523.46
18420,18558.11
18440,18617.15
18460,18573.85
18480,18595.75
18500,18611.89
18520,18631.64
18540,18701.63
18560,18673.88
18580,18692.42
18600,18729.24
18620,18741.34
18640,18761.46
18660,18843.79
18680,18828.59
18700,18828.35
18720,18834.54
18740,18873.93
18760,18872.99
18780,18937.98
18800,18924.63
18820,18945.20
18840,18958.57
18860,18997.77
18880,18991.82
18900,19022.54
18920,
18940,
18960,
18980,
19000,
19020,
19040,19165.21
19060,19173.55
19080,19209.41
19100,19246.32
19120,19241.27
19140,19270.49
19160,19303.16
19180,19306.05
19200,19322.48
19220,19348.25
19240,19404.02
19260,19373.40
19280,19420.92
19300,19429.56
19320,19471.89
19340,19454.28
19360,19503.78
19380,19508.02
19400,19552.70
19420,
19440,
19460,
19480,
19500,
19520,19686.01
19540,19681.73
19560,19684.24
19580,19723.45
19600,19749.00
19620,19734.88
19640,19814.39
19660,19792.62
19680,19806.59
19700,19812.31
19720,19849.15
19740,
19760,
19780,
19800,
19820,
19840,
19860,
19880,
19900,
19920,
19940,
19960,
19980,
20000,
20020,20133.50
20040,20154.02
20060,20208.37
20080,20192.73
20100,20246.62
20120,20250.03
20140,20255.82
20160,20318.06
20180,20329.36
20200,20326.87
20220,20388.29
20240,20354.83
20260,20381.89
20280,20392.64
20300,20417.05
20320,20443.63
20340,20461.09
20360,20482.48
20380,20528.46
20400,20533.91
20420,20538.36
20440,20564.87
20460,20582.48
20480,20683.05
20500,20634.36
20520,20634.20
20540,20662.57
20560,20672.14
20580,20694.97
20600,20732.09
20620,20768.96
20640,20783.07
20660,20802.11
20680,20792.51
20700,20831.59
20720,20850.54
20740,20877.51
20760,20905.14
20780,20942.12
20800,20924.08
20820,20965.06
20840,20978.62
20860,20984.39
20880,20993.68
20900,21031.80
20920,21036.78
20940,21056.71
20960,21113.37
20980,21102.00
21000,21115.53
21020,21137.64
21040,21212.59
21060,21219.96
21080,21209.87
21100,21221.11
21120,21266.15
21140,21253.52
21160,21309.70
21180,21301.01
21200,21361.68
21220,21355.01
21240,21392.72
21260,21402.39
21280,21399.70
21300,21432.91
21320,21434.79
21340,21452.13
21360,21474.08
21380,21505.64
21400,21514.07
21420,21545.23
21440,21572.09
21460,21585.06
21480,21617.47
21500,21624.21
21520,21678.41
21540,21699.19
21560,21705.70
21580,21724.51
21600,21791.61
21620,21790.52
21640,21756.00
21660,21791.99
21680,21801.98
21700,21823.98
21720,21854.70
21740,21854.06
21760,21910.61
21780,21914.99
21800,21942.68
21820,
21840,21969.74
21860,21986.05
21880,22006.21
21900,22022.40
21920,22038.48
21940,22064.21
21960,22072.63
21980,22134.85
22000,22226.95
22020,22141.44
22040,22156.77
22060,22211.48
22080,22192.29
22100,22242.39
22120,22261.48
22140,22288.63
22160,22290.42
22180,22293.29
22200,22333.69
22220,22354.21
22240,22376.52
22260,22375.65
22280,22404.46
22300,22425.24
22320,22432.17
22340,22460.10
22360,22497.70
22380,22518.85
22400,22519.69
22420,22534.55
22440,22557.87
22460,22574.61
22480,22624.60
22500,22625.57
22520,22637.97
22540,22659.77
22560,22686.65
22580,22697.13
22600,22727.53
22620,22766.01
22640,22761.18
22660,22781.18
22680,22792.83
22700,22815.45
22720,22833.35
22740,22900.79
22760,22878.96
22780,22907.85
22800,22939.78
22820,22951.57
22840,22955.49
22860,22974.60
22880,23019.05
22900,23013.87
22920,23054.27
22940,23059.31
22960,23076.69
22980,23101.11
23000,23117.75
23020,23153.49
23040,23154.44
23060,23209.34
23080,23211.65
23100,23238.70
23120,23273.74
23140,23258.01
23160,23278.14
23180,23320.66
23200,23318.48
23220,23358.87
23240,23388.08
23260,23414.05
23280,23448.18
23300,23418.20
23320,23462.22
23340,23489.70
23360,23475.93
23380,23534.36
23400,23519.93
23420,23540.74
23440,23612.18
23460,23592.32
23480,23601.75
23500,
23520,
23540,
23560,
23580,
23600,
23620,
23640,
23660,
23680,
23700,
23720,
23740,
23760,
23780,
23800,
23820,
23840,
23860,
23880,
23900,
23920,24033.13
23940,24099.22
23960,24075.58
23980,24105.24
24000,24112.53
24020,24138.96
24040,24161.01
24060,24173.22
24080,24199.35
24100,24220.62
24120,24234.73
24140,24279.72
24160,24293.79
24180,24324.58
24200,24320.49
24220,24336.16
24240,24352.56
24260,24383.58
24280,24408.63
24300,24427.58
24320,24444.06
24340,
24360,
24380,24500.49
24400,24539.03
24420,24541.34
24440,24597.09
24460,24574.01
24480,24633.96
24500,24636.99
24520,24665.52
24540,24680.43
24560,24679.69
24580,24721.52
24600,24816.28
24620,24748.31
24640,24760.97
24660,24784.22
24680,24831.40
24700,24827.66
24720,24833.33
24740,24860.73
24760,24895.39
24780,24929.57
24800,24931.13
24820,24982.61
24840,24975.24
24860,25052.04
24880,24992.43
24900,25027.01
24920,25051.57
24940,25064.92
24960,25097.14
24980,25155.81
25000,25113.89
25020,25139.66
25040,25152.89
25060,25268.50
25080,25205.43
25100,25238.19
25120,25238.27
25140,25380.40
25160,25301.88
25180,25300.55
25200,25316.29
25220,25333.17
25240,25358.12
25260,25397.46
25280,25439.68
25300,25444.91
25320,25451.92
25340,25457.48
25360,25486.04
25380,25500.44
25400,25529.90
25420,25541.86
25440,25553.07
25460,25590.54
25480,25605.11
25500,25615.49
25520,25641.00
25540,25657.71
25560,25678.67
25580,25696.57
25600,25734.04
25620,25740.99
25640,25756.85
25660,25785.34
25680,25796.85
25700,25833.67
25720,25833.78
25740,25863.64
25760,25902.74
25780,25992.04
25800,25915.13
25820,26015.72
25840,25952.29
25860,25994.66
25880,26021.94
25900,26028.69
25920,26095.94
25940,26096.58
25960,26078.88
25980,26099.54
26000,
26020,
26040,
26060,
26080,
26100,
26120,
26140,
26160,
26180,
26200,
26220,
26240,
26260,
26280,
26300,
26320,
26340,
26360,
26380,
26400,
26420,
26440,
26460,
26480,
26500,
26520,
26540,
26560,
26580,
26600,
26620,
26640,
26660,
26680,
26700,
26720,
26740,
26760,
26780,
26800,
26820,
26840,
26860,
26880,
26900,
26920,
26940,
26960,
26980,
27000,
27020,
27040,
27060,
27080,
27100,
27120,
27140,
27160,
27180,
27200,
27220,
27240,
27260,
27280,
27300,
27320,
27340,
27360,
27380,
27400,
27420,
27440,
27460,
27480,
27500,27567.98
27520,27580.18
27540,27600.96
27560,27619.84
27580,27642.02
27600,27657.47
27620,27678.20
27640,27698.87
27660,27718.09
27680,27737.88
27700,27760.97
27720,27779.49
27740,27800.68
27760,27828.85
27780,27837.79
27800,27858.94
27820,27877.94
27840,27899.68
27860,27924.50
27880,27937.61
27900,27960.25
27920,27977.26
27940,27997.67
27960,28017.92
27980,28043.50
28000,28062.79
28020,28079.35
28040,28097.93
28060,28117.96
28080,28140.65
28100,28166.34
28120,28179.80
28140,28198.79
28160,28220.54
28180,28239.03
28200,28259.35
28220,28277.85
28240,28299.04
28260,28326.61
28280,28341.74
28300,28358.35
28320,28379.38
28340,28403.84
28360,28422.68
28380,28440.10
28400,28462.88
28420,28477.49
28440,28503.53
28460,28524.37
28480,28543.05
28500,28577.01
28520,28577.87
28540,28598.95
28560,28619.34
28580,28639.89
28600,28659.27
28620,28678.10
28640,28706.60
28660,28719.79
28680,28739.88
28700,28764.67
28720,28781.45
28740,28798.87
28760,28818.71
28780,28845.71
28800,28858.04
28820,28882.79
28840,28900.78
28860,28923.75
28880,28938.07
28900,28972.40
28920,28978.19
28940,29007.06
28960,29022.90
28980,29037.38
29000,29060.22
29020,29081.87
29040,29100.47
29060,29118.00
29080,29137.64
29100,29159.00
29120,29181.70
29140,29200.57
29160,29219.71
29180,29239.31
29200,29262.84
29220,29281.49
29240,29304.75
29260,29320.02
29280,29340.91
29300,29358.43
29320,29379.61
29340,29400.52
29360,29419.40
29380,29439.92
29400,29465.58
29420,29480.37
29440,29502.31
29460,29553.40
29480,29539.25
29500,29558.68
29520,29578.10
29540,29602.86
29560,29622.01
29580,29639.68
29600,29658.46
29620,29682.54
29640,29702.93
29660,29721.24
29680,29739.32
29700,29758.60
29720,29777.70
29740,29799.32
29760,29817.65
29780,29837.38
29800,29874.25
29820,29879.07
29840,29897.46
29860,29917.60
29880,29941.57
29900,29973.83
29920,29983.11
29940,30015.54
29960,30019.28
29980,30038.47
30000,30058.36
30020,30079.78
30040,30099.86
30060,30123.84
30080,30147.15
30100,30157.97
30120,30181.47
30140,30202.68
30160,30217.87
30180,30239.48
30200,30258.12
30220,30277.43
30240,30298.82
30260,30319.58
30280,30339.89
30300,30359.10
30320,30384.00
30340,30398.46
30360,30420.10
30380,30441.83
30400,30486.88
30420,30477.46
30440,30498.06
30460,30519.31
30480,30542.21
30500,30564.81
30520,30580.51
30540,30601.47
30560,30623.87
30580,30638.74
30600,30662.79
30620,30678.97
30640,30699.95
30660,30718.45
30680,30745.90
30700,30761.53
30720,30777.89
30740,30799.39
30760,30820.66
30780,30843.70
30800,30863.64
30820,30881.96
30840,30898.73
30860,30918.57
30880,30937.82
30900,30965.27
30920,30980.00
30940,31000.69
30960,31019.99
30980,31042.19
31000,31059.86
31020,31078.91
31040,31098.96
31060,31118.92
31080,31149.15
31100,31161.68
31120,31179.83
31140,31208.98
31160,31218.54
31180,31241.38
31200,31260.28
31220,31285.32
31240,31299.49
31260,31319.23
31280,31338.31
31300,31365.28
31320,31380.26
31340,31399.62
31360,31417.59
31380,31448.62
31400,31459.06
31420,31479.98
31440,31497.58
31460,31517.56
31480,31538.52
31500,31572.21
31520,31586.44
31540,31614.57
31560,31618.08
31580,31640.34
31600,31665.97
31620,31682.64
31640,31698.05
31660,31719.24
31680,31744.10
31700,31758.44
31720,31782.03
31740,31798.50
31760,31824.75
31780,31851.07
31800,31867.70
31820,31882.74
31840,31906.65
31860,31929.12
31880,31938.50
31900,31960.66
31920,31979.03
31940,31998.90
31960,32021.82
31980,32046.89
32000,32057.87
32020,32080.66
32040,32104.89
32060,32120.27
32080,32138.67
32100,32164.84
32120,32179.73
32140,32203.88
32160,32223.96
32180,32247.38
32200,32259.16
32220,32288.97
32240,32298.25
32260,32319.54
32280,32338.51
32300,32361.27
32320,32381.58
32340,32404.73
32360,32420.70
32380,32440.51
32400,32464.65
32420,32480.18
32440,32514.83
32460,32526.31
32480,32553.42
32500,32567.32
32520,32579.10
32540,32601.63
32560,32623.73
32580,32638.98
32600,32663.10
32620,32679.87
32640,32709.44
32660,32720.22
32680,32739.30
32700,32765.43
32720,32783.62
32740,32808.75
32760,32818.95
32780,32840.67
32800,32860.22
32820,32879.85
32840,32905.90
32860,32923.66
32880,32955.40
32900,32963.05
32920,32981.60
32940,33001.54
32960,33022.21
32980,33047.73
33000,33060.09
33020,33086.42
33040,33102.11
33060,33118.36
33080,33147.65
33100,33159.19
33120,33181.16
33140,33199.37
33160,33234.82
33180,33237.67
33200,33259.08
33220,33285.42
33240,33305.24
33260,33322.36
33280,33340.37
33300,33360.36
33320,33379.82
33340,33403.35
33360,33430.10
33380,33437.89
33400,33459.68
33420,33485.26
33440,33499.97
33460,33533.29
33480,33543.76
33500,33564.94
33520,33584.39
33540,33600.97
33560,33631.42
33580,33647.03
33600,33666.24
33620,33682.33
33640,33699.59
33660,33733.02
33680,33739.58
33700,33769.40
33720,33777.87
33740,33802.03
33760,33826.08
33780,33838.36
33800,33858.11
33820,33880.52
33840,33905.55
33860,33918.75
33880,33948.97
33900,33959.94
33920,33981.71
33940,34001.33
33960,34019.53
33980,34038.32
34000,34076.83
34020,34078.22
34040,34104.51
34060,34118.98
34080,34140.80
34100,34159.82
34120,34178.22
34140,34202.28
34160,34219.41
34180,34241.69
34200,34260.45
34220,34278.19
34240,34307.73
34260,34320.50
34280,34341.21
34300,34364.09
34320,34378.49
34340,34398.76
34360,34424.87
34380,34440.25
34400,34465.07
34420,34484.69
34440,34498.96
34460,34524.91
34480,34538.39
34500,34566.07
34520,34577.92
34540,34599.79
34560,34620.60
34580,34642.54
34600,34658.46
34620,34683.38
34640,34701.76
34660,34734.41
34680,34750.98
34700,34758.28
34720,34790.00
34740,34801.18
34760,34820.85
34780,34841.73
34800,34865.55
34820,34883.52
34840,34901.40
34860,34919.44
34880,34939.12
34900,34963.31
34920,34987.33
34940,35004.28
34960,35018.01
34980,35037.82
35000,35058.15
35020,35082.51
35040,35115.25
35060,35125.64
35080,35138.23
35100,35159.44
35120,35178.76
35140,35207.35
35160,35220.41
35180,35239.54
35200,35258.41
35220,35279.39
35240,35303.27
35260,35319.82
35280,35340.03
35300,35358.93
35320,35378.21
35340,35402.59
35360,35417.99
35380,35438.53
35400,35459.42
35420,35479.62
35440,35502.77
35460,35519.84
35480,35539.20
35500,35561.00
35520,35581.51
35540,35600.59
35560,35619.61
35580,35647.53
35600,35660.44
35620,35680.12
35640,35703.06
35660,35719.39
35680,35738.80
35700,35763.65
35720,35784.82
35740,35798.57
35760,35825.49
35780,35867.98
35800,35868.76
35820,35878.34
35840,35899.90
35860,35924.33
35880,35937.99
35900,35965.16
35920,35986.37
35940,35998.25
35960,36021.41
35980,36039.09
36000,36058.41
36020,36082.60
36040,36106.35
36060,36119.97
36080,36138.95
36100,36159.03
36120,36196.73
36140,36199.34
36160,36221.02
36180,36251.34
36200,36266.57
36220,36282.06
36240,36302.35
36260,36319.82
36280,36340.50
36300,36358.22
36320,36378.97
36340,36401.09
36360,36420.97
36380,36438.95
36400,36459.05
36420,36479.49
36440,36512.95
36460,36520.69
36480,36553.98
36500,36559.25
36520,36586.68
36540,36605.59
36560,36622.16
36580,36641.34
36600,36658.05
36620,36693.48
36640,36700.13
36660,36721.99
36680,36738.87
36700,36760.39
36720,36786.82
36740,36802.79
36760,36823.86
36780,36845.32
36800,36860.23
36820,36888.61
36840,36902.14
36860,36918.33
36880,36944.19
36900,36963.29
36920,36983.03
36940,36998.57
36960,37021.53
36980,37051.66
37000,37059.86
37020,37087.58
37040,37098.29
37060,37118.10
37080,37142.43
37100,37159.92
37120,37179.14
37140,37206.04
37160,37219.91
37180,37238.04
37200,37260.49
37220,37284.49
37240,37301.46
37260,37324.85
37280,37344.34
37300,37367.72
37320,37381.78
37340,37400.56
37360,37422.72
37380,37438.72
37400,37461.08
37420,37485.13
37440,37499.37
37460,37522.62
37480,37542.33
37500,37566.52
37520,37578.46
37540,37606.70
37560,37620.09
37580,37640.93
37600,37660.23
37620,37685.02
37640,37699.98
37660,37719.32
37680,37739.24
37700,37761.94
37720,37778.66
37740,37798.83
37760,37818.70
37780,37838.08
37800,37869.85
37820,37880.51
37840,37903.94
37860,37921.73
37880,37938.16
37900,37958.82
37920,37979.36
37940,38000.26
37960,38021.29
37980,38040.03
38000,38060.98
38020,38082.26
38040,38102.26
38060,38145.32
38080,38148.36
38100,38166.25
38120,38178.09
38140,38198.22
38160,38221.30
38180,38242.92
38200,38264.75
38220,38283.28
38240,38303.60
38260,38318.47
38280,38344.16
38300,38360.74
38320,38389.13
38340,38400.09
38360,38435.54
38380,38445.65
38400,38458.34
38420,38478.80
38440,38501.07
38460,38521.13
38480,38545.16
38500,38568.11
38520,38584.45
38540,38598.56
38560,38621.53
38580,38639.72
38600,38663.37
38620,38678.84
38640,38704.88
38660,38720.10
38680,38745.52
38700,38758.42
38720,38787.82
38740,38823.31
38760,38819.16
38780,38840.48
38800,38858.55
38820,38908.80
38840,38901.73
38860,38920.36
38880,38939.86
38900,38978.33
38920,38985.93
38940,39007.65
38960,39023.20
38980,39043.36
39000,39062.78
39020,39083.06
39040,39099.88
39060,39118.38
39080,39139.61
39100,39165.08
39120,39181.81
39140,39199.55
39160,39219.10
39180,39239.33
39200,39262.95
39220,39278.90
39240,39324.85
39260,39333.22
39280,39344.86
39300,39369.55
39320,39379.45
39340,39400.97
39360,39429.52
39380,39447.24
39400,39469.59
39420,39480.05
39440,39503.34
39460,39520.46
39480,39540.49
39500,39567.38
39520,39582.37
39540,39600.01
39560,39620.42
39580,39640.59
39600,39661.88
39620,39678.52
39640,39702.92
39660,39719.32
39680,39738.71
39700,39760.75
39720,39783.61
39740,39798.37
39760,39821.67
39780,39838.71
39800,39862.14
39820,39882.94
39840,39905.19
39860,39920.26
39880,39938.65
39900,39958.83
39920,39984.75
39940,39998.42
39960,40021.80
39980,40042.46
