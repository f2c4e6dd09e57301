test "every motel has a par that saves letters" {
  pars = motels().map(motel => motel.round.puzzle.par())
  expect pars == [6, 7, 9, 8, 10, 9, 11, 12, 11, 14, 12, 18]
}
