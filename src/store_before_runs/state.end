
1582901808 25114 42 2 4683
