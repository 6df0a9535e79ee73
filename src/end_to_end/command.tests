// The tests in this folder run the real main on a simulated machine, by way of these helpers.
import server/scenarios { CommandResult, run_command }
import /src/main

// Every run can also read these two files, by these names.
const map = "passage out a b c\npassage a d out\nexit out\n"
const fall = "close a b at 9\n"

// Each of `files` is a name and its contents.
pub fn arrows(arguments: Str = "", input: Str = "", files: [(Str, [u8])] = []) -> CommandResult {
  var run = CommandResult {}
  scenarios.run(main.main, autostart: false, files: [("map", map), ("fall", fall)], () => {
    for (name, contents) in files { scenarios.write_file(name, contents) }
    run = run_command(arguments, input: input)
  })

  run
}

// What's printed by a run that has to end with the signs right, and with no complaint.
pub fn report(arguments: Str = "", input: Str = "", files: [(Str, [u8])] = []) -> Text {
  run = arrows(arguments, input, files)
  expect run.exit_code == 0 and run.stderr == ""
  run.stdout
}

// The one line of complaint from a run that has to be refused before anything is printed.
pub fn refusal(arguments: Str = "", input: Str = "", files: [(Str, [u8])] = []) -> Text {
  run = arrows(arguments, input, files)
  message = run.stderr.trim_prefix("arrows: ").trim_suffix("\n")
  expect run == CommandResult { exit_code: 2, stderr: "arrows: {message}\n" }
  message
}
