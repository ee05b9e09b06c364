
1913440698 3052 8 2 2081
