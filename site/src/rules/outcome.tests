expect stars(49, 100, 0) == 0 and stars(50, 100, 1) == 1 and stars(89, 100, 0) == 2
expect stars(90, 100, 1) == 2 and stars(90, 100, 0) == 3
