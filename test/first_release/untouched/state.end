
2524993390 116970 359 2 5438
