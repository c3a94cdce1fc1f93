// These tests run the real main on a simulated machine.
import server/scenarios { CommandResult, run_command }

test "answers each line, and stops at quit" with scenarios {
  scenarios.run(main, autostart: false, () => {
    goodbye = "The lid of the carton closes. You were never here."
    expect run_command("", input: "CREW\n\nquit\nmap\n")
      == CommandResult { stdout: "{pages.opening}\n\n{pages.crew()}\n\n{goodbye}\n\n" }
  })
}

test "stops at the end of the input, and refuses an unknown option" with scenarios {
  scenarios.run(main, autostart: false, () => {
    expect run_command("") == CommandResult { stdout: "{pages.opening}\n\n" }
    expect run_command("--poach").exit_code == 2
  })
}

test "a seed fixes the real night" with scenarios {
  scenarios.run(main, autostart: false, () => {
    seed = each(0..4)
    var game = Game.new(u64(seed))
    _ = game.reply("napkin")
    expect run_command("--seed {seed}", input: "napkin\nnight\n").stdout
      .contains(game.reply("night"))
  })
}
