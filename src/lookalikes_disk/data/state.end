
1287100358 9310 13 2 5468
