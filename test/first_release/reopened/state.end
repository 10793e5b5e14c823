
868479213 35390 75 2 5439
