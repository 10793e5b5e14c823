
1422903687 160109 494 2 5439
