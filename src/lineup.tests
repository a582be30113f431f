expect swapped([1, 3, 5, 7], 5, 0) == [0, 1, 3, 7]
expect swapped([1, 3, 5, 7], 7, 2) == [1, 2, 3, 5]
expect swapped([1, 3, 5, 7], 1, 6) == [3, 5, 6, 7]
expect swapped([1, 3, 5, 7], 3, 9) == [1, 5, 7, 9]
