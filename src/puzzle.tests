test "par is the length of the sign that was built" {
  puzzle = Puzzle.parse(["rest", "eat", "stay"])
  expect puzzle.fuses == 4 and puzzle.par() == 8
  expect Puzzle.parse(["rest", "eat", "stay"], 5).par() == 7
}

test "a puzzle has two to nine messages" {
  expect Puzzle.parse([]) fails PuzzleError.message_count(0)
  expect Puzzle.parse(["a"]) fails PuzzleError.message_count(1)
  expect Puzzle.parse("a b c d e f g h i".words().list()).fuses == 9
  expect Puzzle.parse("a b c d e f g h i j".words().list()) fails PuzzleError.message_count(10)
}

test "a puzzle with no known answer is refused" {
  expect Puzzle.parse(["rest", "eat", "stay"], 2) fails PuzzleError.too_few_fuses(3)
}

test "two messages may have the same letters" {
  expect Puzzle.parse(["no where", "now here"], 1).par() == 7
}

test "par doesn't count a letter that's dark on every night" {
  texts = ["pool ice", "pool coffee", "pool", "ice hot", "coffee ice hot", "pool ice hot", "ice"]

  // The search comes to POOLICOFFEEICEHOT, whose first I no message needs.
  expect Puzzle.parse(texts).par() <= "POOLCOFFEEICEHOT".size
}
