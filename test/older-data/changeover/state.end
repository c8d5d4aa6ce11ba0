
262095317 2348 6 2 1561
