expect key_order([30, 10, 20]) == [1, 2, 0]
expect key_order([5, 2, 5, 2, 2]) fails :duplicate(1, 3)
expect key_order([1.0, 1.0, 0.0 / 0.0]) fails :unordered(2)
