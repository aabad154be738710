slot,starts_at_ms,channel,sensor
1,0,2,Rear suspension
2,2,1,Front suspension
3,4,2,Rear suspension
4,6,3,Brake pressure
5,8,1,Front suspension
6,10,6,Engine speed
7,12,2,Rear suspension
8,14,1,Front suspension
9,16,2,Rear suspension
10,18,3,Brake pressure
11,20,1,Front suspension
12,22,9,Oil pressure
13,24,2,Rear suspension
14,26,1,Front suspension
15,28,2,Rear suspension
16,30,4,Steering angle
17,32,1,Front suspension
18,34,7,Gear
19,36,2,Rear suspension
20,38,1,Front suspension
21,40,2,Rear suspension
22,42,5,Throttle
23,44,1,Front suspension
24,46,8,Tyre pressure
25,48,2,Rear suspension
26,50,1,Front suspension
27,52,2,Rear suspension
28,54,3,Brake pressure
29,56,1,Front suspension
30,58,6,Engine speed
31,60,2,Rear suspension
32,62,1,Front suspension
33,64,2,Rear suspension
34,66,3,Brake pressure
35,68,1,Front suspension
36,70,10,Oil temperature
37,72,2,Rear suspension
38,74,1,Front suspension
39,76,2,Rear suspension
40,78,4,Steering angle
41,80,1,Front suspension
42,82,7,Gear
43,84,2,Rear suspension
44,86,1,Front suspension
45,88,2,Rear suspension
46,90,5,Throttle
47,92,1,Front suspension
48,94,0,idle
49,96,2,Rear suspension
50,98,1,Front suspension
51,100,2,Rear suspension
52,102,3,Brake pressure
53,104,1,Front suspension
54,106,6,Engine speed
55,108,2,Rear suspension
56,110,1,Front suspension
57,112,2,Rear suspension
58,114,3,Brake pressure
59,116,1,Front suspension
60,118,11,Fuel level
61,120,2,Rear suspension
62,122,1,Front suspension
63,124,2,Rear suspension
64,126,4,Steering angle
65,128,1,Front suspension
66,130,7,Gear
67,132,2,Rear suspension
68,134,1,Front suspension
69,136,2,Rear suspension
70,138,5,Throttle
71,140,1,Front suspension
72,142,0,idle
