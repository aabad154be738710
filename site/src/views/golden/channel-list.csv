channel,sensor,min_rate_hz,max_gap_ms,rate_hz,longest_gap_ms,verdict
1,Front suspension,150,6,166.66,6,Pass
2,Rear suspension,150,6,166.66,8,Fails gap
3,Brake pressure,40,25,41.66,36,Fails gap
4,Steering angle,20,50,20.83,48,Pass
5,Throttle,15,60,20.83,48,Pass
6,Engine speed,20,50,20.83,48,Pass
7,Gear,5,200,20.83,48,Pass
8,Tyre pressure,2,500,6.94,144,Pass
9,Oil pressure,15,100,6.94,144,Fails both
10,Oil temperature,1,1000,6.94,144,Pass
11,Fuel level,0.5,2000,6.94,144,Pass
