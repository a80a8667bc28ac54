fn arranged(letters: Str, places: [Place<Char>]) -> Text? {
  order = try arrange(KeyList.new(letters.char_list()), places)
  order.map(letter => "{letter}").join("")
}

expect arranged("cab", []) == "cab"
expect arranged("xyab", [:after('a'), :front]) == "yaxb"
expect arranged("xyab", [:after('y'), :after('b')]) == "abyx"
expect arranged("xy", [:after('y'), :after('b')]) == "yx"
expect arranged("xya", [:after('y'), :after('x')]) is none
