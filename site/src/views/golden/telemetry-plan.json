{"stet_version":4,"link":500,"sensors":[{"id":0,"name":"Front suspension","hue":205,"min_rate":150.0,"max_gap":6.0},{"id":1,"name":"Rear suspension","hue":262,"min_rate":150.0,"max_gap":6.0},{"id":2,"name":"Brake pressure","hue":340,"min_rate":40.0,"max_gap":25.0},{"id":3,"name":"Steering angle","hue":302,"min_rate":20.0,"max_gap":50.0},{"id":4,"name":"Throttle","hue":145,"min_rate":15.0,"max_gap":60.0},{"id":5,"name":"Engine speed","hue":100,"min_rate":20.0,"max_gap":50.0},{"id":6,"name":"Gear","hue":175,"min_rate":5.0,"max_gap":200.0},{"id":7,"name":"Tyre pressure","hue":235,"min_rate":2.0,"max_gap":500.0},{"id":8,"name":"Oil pressure","hue":58,"min_rate":15.0,"max_gap":100.0},{"id":9,"name":"Oil temperature","hue":80,"min_rate":1.0,"max_gap":1000.0},{"id":10,"name":"Fuel level","hue":122,"min_rate":0.5,"max_gap":2000.0}],"outline":{"name":"Radio link","entries":[{"id":1,"item":{"sensor":1}},{"id":2,"item":{"sensor":0}},{"id":3,"item":{"sensor":1}},{"id":4,"item":{"group":{"name":"Driver","entries":[{"id":5,"item":{"sensor":2}},{"id":6,"item":{"sensor":2}},{"id":7,"item":{"sensor":3}},{"id":8,"item":{"sensor":4}}]}}},{"id":9,"item":{"sensor":0}},{"id":10,"item":{"group":{"name":"Car","entries":[{"id":11,"item":{"sensor":5}},{"id":12,"item":{"group":{"name":"Fluids","entries":[{"id":13,"item":{"sensor":8}},{"id":14,"item":{"sensor":9}},{"id":15,"item":{"sensor":10}}]}}},{"id":16,"item":{"sensor":6}},{"id":17,"item":{"group":{"name":"Tyres","entries":[{"id":18,"item":{"sensor":7}},{"id":19,"item":"idle"},{"id":20,"item":"idle"}]}}}]}}}]},"used_ids":[0,1,2,3,4,5,6,7,8,9,10]}