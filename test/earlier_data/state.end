
1385922704 8851 22 2 4753
