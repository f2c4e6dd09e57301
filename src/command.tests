import ./helpers

test "letters are a row, and digits are a wiring" {
  expect Command.parse(each("hmotel", " H M otel ", "sign hmotel")) == :write("HMOTEL".char_list())
  expect Command.parse(each("1231", "1 2 3 1", "1,2, 31", "WIRE 1231")) == :wire([1, 2, 3, 1])
}

test "a row may look like a command" {
  expect Command.parse("Help") == :help
  expect Command.parse("sign help") == :write("HELP".char_list())
  expect Command.parse("exit here") == :write("EXITHERE".char_list())
}

test "an empty line looks again" { expect Command.parse(each("", " \t")) == :look }

test "a wiring has only the digits 1 to 9" {
  expect Command.parse(each("120", "12a", "wire", "wire -1")) fails CommandError.bad_wiring
}

test "go takes a number" {
  expect Command.parse("go 3") == :go(3)
  expect Command.parse(each("go", "go 1 2", "go 99999999999999999999")) fails CommandError.bad_motel
  expect Command.parse("go west") == :write("GOWEST".char_list())
}

test "a friend gives messages, and perhaps the size of the fuse box" {
  messages = helpers.messages_of(["hot tub", "bath"])
  expect Command.parse("friend hot tub, bath,") == :friend(messages, none)
  expect Command.parse(each("friend hot tub,bath,2", "friend hot tub, bath, 2 Fuses"))
    == :friend(messages, 2)
  expect Command.parse("friend a, b, 10 fuses") fails CommandError.bad_fuse_count
  expect Command.parse("friend a, 24 hours") fails letters.TextError.not_a_letter('2')
}
