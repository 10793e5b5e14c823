
1021829605 118476 364 2 5439
