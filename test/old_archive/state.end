
2051836432 5940 14 2 2556
