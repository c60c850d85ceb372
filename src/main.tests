// The command line, on a simulated machine. Each rule of a firing has its own file in tests/.
import server/scenarios { CommandResult, read_file, run_command }
import ./tests/workshop { account_file, in_workshop }

with scenarios

test "a bad command line ends with 2, and starts nothing" {
  in_workshop(() => {
    result = run_command(each("bake", "fire short.txt", "fire short.txt f --speed 3601"))
    expect result.exit_code == 2 and read_file("f/firing.json") is none
  })
}

test "a firing runs to its end, and prints the account that it writes" {
  in_workshop(() => {
    result = run_command("fire short.txt f --speed 60")
    expect result.exit_code == 0 and result.stderr == ""
    expect result.stdout.contains("Stage 2 ended: soaked 10m")
    expect result.stdout.contains("Fired, with every soak held in full")
    expect not result.stdout.contains("OUTAGE")
    expect account_file()
      == "Firing begun 2027-03-01 09:00 UTC, at 60 times real speed\n\n{result.stdout}"

    expect run_command("fire short.txt f")
      == CommandResult { exit_code: 1, stderr: "kiln: there's already a firing in f\n" }
  })
}
