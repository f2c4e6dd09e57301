// `hint` and `answer`.
import ../helpers
import ./test_game { hotel_game }

test "each hint gives more away" {
  var game = hotel_game()
  expect game.say("hint") == """
    Here's what each fuse does in my sign:
      Fuse 1 lights 1 letter for HOTEL
      Fuse 2 lights 1 letter for MOTEL
      Fuse 3 lights 4 letters for HOTEL / MOTEL
    """
  expect game.say("hint") == "My row goes H _ O _ E _."
  for _ in 0..2 { expect game.say("hint").starts_with("My row is HMOTEL.") }
}

test "the first hint skips no fuse, and has no two for the same messages" {
  var game = hotel_game()
  shown = game.visit("pool ice, pool coffee, pool, ice hot, coffee ice hot, pool ice hot, ice")
  expect shown.answer.size <= 16
  expect game.say("hint") == """
    Here's what each fuse does in my sign:
      Fuse 1 lights 4 letters for POOL ICE / POOL COFFEE / POOL / POOL ICE HOT
      Fuse 2 lights 6 letters for POOL COFFEE / COFFEE ICE HOT
      Fuse 3 lights 3 letters for POOL ICE / ICE HOT / COFFEE ICE HOT / POOL ICE HOT / ICE
      Fuse 4 lights 3 letters for ICE HOT / COFFEE ICE HOT / POOL ICE HOT
    """
  expect shown.answer == helpers.sign_of("POOLCOFFEEICEHOT", "1111222222333444")
}
