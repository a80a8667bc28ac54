expect line_up([]) is some([])
expect line_up([none, none, none]) is some([0, 1, 2])
expect line_up([3, none, none, 1]) is some([1, 3, 0, 2])
expect line_up([none, 0, 0]) is none
expect line_up([none, 1]) is none
expect line_up([none, 2, 3, 1]) is none
expect line_up([1, 0, 0]) is none
