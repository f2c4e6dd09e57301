import ./helpers

fn hotel_round() -> Round { Round.new(Puzzle.parse(["hotel", "motel"])) }

fn Round.try_sign(edit self, row: Str, wiring: [Fuse?]) -> Bool {
  expect @write(row.char_list())
  @wire(wiring)
}

test "the shortest sign that has worked is kept" {
  var round = hotel_round()
  expect round.try_sign("HOTELMOTEL", [1, 1, 1, 1, 1, 2, 2, 2, 2, 2]) and round.best()?.size == 10
  expect not round.try_sign("HMOTEL", [1, 1, 2, 2, 2, 2]) and round.best()?.size == 10
  expect round.wire([1, 2, 3, 3, 3, 3]) and round.best()?.size == 6
  expect round.try_sign("HOMOTEL", [1, 1, 2, 2, 3, 3, 3]) and round.best()?.size == 6
}

test "a sign is also the best for any other box that it fits" {
  var round = hotel_round()
  expect round.try_sign("HMOTEL", [1, 2, 3, 3, 3, 3]) and round.best_with(2) is none
  expect round.try_sign("HOTELMOTEL", [1, 1, 1, 1, 1, 2, 2, 2, 2, 2])
  expect round.try_sign("MOTELHOTEL", [1, 1, 1, 1, 1, 2, 2, 2, 2, 2])
  expect round.best_with(1) is none
  expect round.best_with(2) == helpers.sign_of("HOTELMOTEL", "1111122222")
  expect round.best_with(each(3, 9)) == helpers.sign_of("HMOTEL", "123333")
}

test "a row that lacks a message doesn't replace the one being wired" {
  var round = hotel_round()
  expect round.write("HMOTEL".char_list())
  expect not round.write("MOTELH".char_list())
  expect round.row == "HMOTEL".char_list()
}

test "a wiring has one of the box's fuses for each letter" {
  var round = hotel_round()
  expect round.wire([1]) fails :no_row
  expect round.try_sign("HMOTEL", [1, 2, 3]) fails :wrong_count(6, 3)
  expect round.wire([1, 2, 4, 4, 4, 4]) fails :no_such_fuse(4, 3)
  expect round.best() is none
}

test "a smaller box sets aside what doesn't fit, and a bigger one brings it back" {
  var round = hotel_round()
  expect round.try_sign("HMOTEL", [1, 2, 3, 3, 3, 3]) and not round.has_work_set_aside()
  before = copy round
  round.resize(2)
  expect round.puzzle.par() == 10 and round.has_work_set_aside()
  expect round.best() is none and round.shown_draft() == helpers.draft_of("12____")
  round.resize(3)
  expect round == before
}

test "a box that's refused changes nothing" {
  var round = hotel_round()
  expect round.resize(1) fails :too_few_fuses(2)
  expect round == hotel_round()
}
