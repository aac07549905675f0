fn line_block(x: Length, y: Length, speed: Int) -> Block {
  :move(Move { motion: :line, x, y, speed })
}

test "a word is written only when it changes" {
  var state = State {}
  expect state.shorten(line_block(0, 0, 100)) == line_block(0, 0, 100)
  expect state.shorten(line_block(5, 0, 100)) == some(:move(Move { x: 5 }))
  expect state.shorten(line_block(5, 7, 200)) == some(:move(Move { y: 7, speed: 200 }))
}

test "the speed of a move that was left out isn't taken to be in force" {
  var state = State {}
  _ = state.shorten(line_block(0, 0, 100))
  expect state.shorten(line_block(0, 0, 200)) is none
  expect state.shorten(line_block(5, 0, 200)) == some(:move(Move { x: 5, speed: 200 }))
}

test "a rapid move keeps the speed for the next line" {
  var state = State {}
  _ = state.shorten(line_block(0, 0, 100))
  _ = state.shorten(:move(Move { motion: :rapid, x: 5, y: 5 }))
  expect state.shorten(line_block(9, 5, 100)) == some(:move(Move { motion: :line, x: 9 }))
}
