
3011725152 13275 23 2 4848
