
715315309 138637 423 2 5438

