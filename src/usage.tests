// Printing the help ends the process, so this needs a simulated machine, unlike main.tests.
import server/scenarios
import ./main

test "--help prints the usage, and needs no terminal" with scenarios {
  scenarios.run(main.main, autostart: false, () => {
    help = scenarios.run_command("--help")
    expect help.exit_code == 0 and help.stdout.starts_with("usage: browse [FOLDER]")
  })
}
