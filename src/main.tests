// These tests run the real main on a simulated machine.
import server/scenarios { becomes_true, run_command, start_command }

fn on_machine(scene: fn()) { scenarios.run(main, autostart: false, scene) }

test "messages on the command line are played until the input ends" with scenarios {
  on_machine(() => {
    result = run_command("'no vacancy' nancy", input: "novacancy\r\n122122111")
    expect result.exit_code == 0 and result.stderr == ""
    expect result.stdout.contains("It works! 9 letters, right on par.")
  })
}

test "on the command line, par is no longer than the word sign" with scenarios {
  on_machine(() => {
    arguments = "free 'clean vacancy cheap tub tv free' 'vacancy cheap tub tv free' "
      + "'motel vacancy cheap tub free' cheap"
    expect run_command(arguments).stdout.contains("Par 31, with 6 fuses.")
  })
}

test "on the command line, a refusal names the smallest box that would do" with scenarios {
  on_machine(() => {
    result = run_command("'a b c d' a b c d 'a b' 'c d' --fuses 2")
    expect result.exit_code == 2
    expect result.stderr == "motel-sign: I found no sign with so few fuses. 4 would be enough.\n"
  })
}

test "-f gives the size of a friend's fuse box" with scenarios {
  on_machine(() => {
    expect run_command("rest eat stay -f 5").stdout.contains("Par 7, with 5 fuses.")
  })
}

test "a bad command line exits with 2" with scenarios {
  on_machine(() => {
    result = run_command(each("pool 66", "pool", "a b --fuses 1", "a b --fuses 10", "--fuses 3"))
    expect result.exit_code == 2 and result.stdout == "" and result.stderr != ""
  })
}

test "each line is answered before the next is typed" with scenarios {
  on_machine(() => {
    process = start_command("hotel motel", has_terminal: each(true, false))
    expect becomes_true(1s, () => process.stdout().contains("Par 6"))
    process.type_text("hmotel\n")
    expect becomes_true(1s, () => process.stdout().contains("Now wire it"))
    process.type_text("quit\n")
    expect process.wait_for_exit(1s) == 0
  })
}

test "with no messages, the game starts at the first motel" with scenarios {
  on_machine(() => {
    expect run_command("").stdout.contains("Motel 1: The Identity Crisis")
  })
}

fn has_color(arguments: Str, has_terminal: Bool) -> Bool {
  process = start_command(arguments, piped_input: "answer\n", has_terminal: has_terminal)
  expect process.wait_for_exit(1s) == 0
  process.stdout().contains("\u{1b}[")
}

test "the sign only glows on a terminal that wants color" with scenarios {
  on_machine(() => {
    expect has_color("", has_terminal: true)
    expect not has_color("NO_COLOR=1", has_terminal: true)
    expect not has_color("", has_terminal: false)
  })
}

test "main prints every reply of one game, and reads nothing after quit" with scenarios {
  typed = ["hmotel", "123333", "", "qiut", "12", "friend a", "next", "hint", "go 1", "map", "quit"]
  var game = Game.new(highway.motels(), seed: 1)
  var expected = "{game.welcome().join("\n")}\n\n"
  for line in typed { expected.add("{game.respond(line).join("\n")}\n\n") }

  on_machine(() => {
    result = run_command("", input: "{typed.join("\n")}\nlook\n")
    expect result.exit_code == 0 and result.stdout == expected and result.stderr == ""
  })
}
