
1384429379 52809 96 2 6569
