import server/scenarios { run_command }

test "it plays until the player quits or the input ends" with scenarios {
  scenarios.run(main, autostart: false, () => {
    ended = run_command("--seed 1", input: "pack saw")
    expect ended.exit_code == 0
    expect ended.stdout.ends_with("Aboard: saw x1.\n[In orbit: 24 crates free]\n")
    expect run_command("--seed 1", input: "pack saw\r\nquit\npack axe\n").stdout
      == ended.stdout + "You lay down the crown.\n"
  })
}

test "the seed is optional, and has to be a whole number" with scenarios {
  scenarios.run(main, autostart: false, () => {
    expect run_command("").stdout.contains("Below lies planet")
    expect run_command("--seed 123456").stdout.contains("Below lies planet 123456.")

    refused = run_command("--seed mars")
    expect refused.exit_code == 2 and refused.stdout == "" and refused.stderr.contains("seed")
  })
}
