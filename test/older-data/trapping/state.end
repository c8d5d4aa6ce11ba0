
3617180036 2349 6 2 1562
