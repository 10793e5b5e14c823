
2638554777 28627 63 3 5889
