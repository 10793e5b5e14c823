
905542780 132236 408 2 5439
