import ./helpers { messages_of, sign_of }

fn shows(sign: [Tube], pull: Pull) -> Text { letters.to_text(lit_letters(sign, pull)) }

test "letters on one fuse go dark together" {
  sign = sign_of("HMOTEL", "123334")
  expect shows(sign, 0b0000) == "HMOTEL"
  expect shows(sign, 0b0001) == "MOTEL"
  expect shows(sign, 0b0100) == "HML"
  expect shows(sign, 0b1010) == "HOTE"
  expect shows(sign, 0b1111) == ""
}

test "every set of the nine fuses is some pull" {
  sign = sign_of("ABCDEFGHI", "123456789")
  expect Set.of(List.filled_by(pull_count, pull => shows(sign, pull))).size == 512
  expect find_pull(sign, ['A']) == 0b1_1111_1110
  expect find_pull(sign, ['I']) == 0b0_1111_1111
}

test "a message has to be spelled with no letter left over" {
  messages = messages_of(["hot", "motel"])
  expect solves(sign_of("HMOTEL", "123322"), messages, 3)
  expect not solves(sign_of("HMOTEL", "123333"), messages, 3)
  expect not solves(sign_of("HMOTEL", "113322"), messages, 3)
}

test "a sign can't use a fuse that the box lacks" {
  expect not solves(sign_of("HMOTEL", "124422"), messages_of(["hot", "motel"]), 3)
}

test "a letter that never lights does no harm" {
  expect solves(sign_of("HXMOTEL", "1423322"), messages_of(["hot", "motel"]), 4)
}

test "a repeated letter may be taken from a later place" {
  expect find_pull(sign_of("NOON", "1122"), "ON".char_list()) == 0b01
}

test "the closest pull leaves the fewest letters over" {
  sign = sign_of("HMOTEL", "123334")
  expect shows(sign, closest_pull(sign, "HOT".char_list())) == "HOTE"
}
