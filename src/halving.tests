expect halvings(1) == [1]
expect halvings(16) == [16, 8, 4, 2, 1]
expect halvings(100) == [100, 50, 25, 12, 6, 3, 1]
