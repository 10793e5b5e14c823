
231449218 27754 66 2 5439
