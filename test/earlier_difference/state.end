
1342000322 7233 17 2 4753
