// The command: reads a study, plays it out and prints what the signs and the miners do.
import cli
import io
import system
import ./evacuations { Evacuation }
import ./reports { Report }
import ./simulations { Simulation }
import ./statements
import ./studies { Study }

// Shows how a mine's exit signs turn as passages close, and which chambers they direct to shelter.
data Options {
  files: List<cli.FileOrDash>,  // the tunnel map, then what goes wrong (default: standard input)
  seed: Int = 1,                // chooses the random message faults
  heights: Bool,                // show each new height in the timeline
  steps: Bool,                  // show each passage that a miner takes in the timeline
  summary: Bool,                // show only how the run ends
}

Options is cli.Cli { files as "FILE" }

data BadInput { message: Text }

fn read_study(files: [cli.FileOrDash]) -> Study {
  var study = Study {}
  if files.is_empty() { add_file(edit study, none) }
  for file in files { add_file(edit study, file.file()) }

  if not study.mine.places.any(place => place.is_exit) {
    fail BadInput { message: "the map has no exit" }
  }

  study
}

fn add_file(edit study: Study, file: cli.File?) {
  text = io.reader_or_stdin(file?.path()).read_all() catch e { fail BadInput { message: "{e}" } }
  statements.add_lines(edit study, text) catch e {
    name = file?.text() else "standard input"
    fail BadInput { message: "{name}, line {e.number}: {e.message}" }
  }
}

// Returns whether the signs end up right.
fn play(study: Study, options: Options, print: fn([u8]) fails io.Error) -> Bool {
  // They always do, unless an open passage's cable is dead for good.
  claim if succeeds { result or study.leaves_a_cable_dead() }

  report = Report(study.mine, options.heights)
  var simulation = Simulation(study, options.seed)
  var evacuation: Evacuation? = none
  if not study.miners.is_empty() { evacuation = Evacuation(study, options.seed, options.steps) }
  if not options.summary {
    print("Signs at the start\n{report.signs(simulation.outcomes(study.mine))}\nTimeline\n")
  }

  while simulation.advance() is some(entry) {
    if not options.summary {
      print_miners_before(entry.time, edit evacuation, report, print)
      print(report.entry(entry))
    }
  }

  if not options.summary {
    print_miners_before(none, edit evacuation, report, print)
    print("\n")
  }

  proof simulations.ends_settled(simulation)
  outcomes = simulation.outcomes(study.mine)
  print("Signs at the end\n{report.signs(outcomes)}\n")
  print("Directed to shelter\n{report.shelters(outcomes, simulation.closed)}\n")
  if evacuation is some(followed) { print("Miners\n{report.miners(followed.miners)}\n") }
  print(
    reports.messages(
      simulation.cables.traffic,
      simulation.last_change,
      simulation.network.is_quiet(),
    )
  )
  print(report.verdict(outcomes))
  outcomes.all(outcome => outcome.is_right())
}

fn print_miners_before(
  tick: Int?,
  edit evacuation: Evacuation?,
  report: Report,
  print: fn([u8]) fails io.Error,
) {
  edit followed = evacuation else return
  while followed.next_before(tick) is some(sighting) {
    print(report.step(followed.miners[sighting.miner].name, sighting.step))
  }
}

fn main() -> u8 {
  options = cli.read<Options>("arrows") catch e { return cli.report(e) }
  study = read_study(options.files) catch e {
    return io.report(2, "arrows: {system.unquoted_line(e.message)}")
  }

  var is_right = false
  io.with_stdout(print => { is_right = play(study, options, print) }) catch e {
    return io.report(3, "arrows: the output is incomplete: {e}")
  }

  if is_right { 0 } else { 1 }
}
