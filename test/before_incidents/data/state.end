
2675230540 16470 28 4 6744
