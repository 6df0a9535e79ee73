// The command: reads a study, plays it out and prints what the signs and the miners do.
import cli
import io
import system
import ./evacuations { Evacuation, Miner }
import ./reports { Report }
import ./simulations { Simulation }
import ./statements
import ./studies { Study }
import ./walks { Outcome }

// Shows how a mine's exit signs turn as passages close, and which chambers they direct to shelter.
data Options {
  files: List<cli.FileOrDash>,  // the tunnel map, then what goes wrong (default: standard input)
  seed: Int = 1,                // chooses the random message faults
  heights: Bool,                // show each new height in the timeline
  steps: Bool,                  // show each passage that a miner takes in the timeline
  summary: Bool,                // show only how the run ends
}

Options is cli.Cli { files as "FILE" }

data BadInput { message: Text }

fn read_study(files: [cli.FileOrDash]) -> Study {
  var study = Study {}
  if files.is_empty() { add_file(edit study, none) }
  for file in files { add_file(edit study, file.file()) }

  if not study.mine.places.any(place => place.is_exit) {
    fail BadInput { message: "the map has no exit" }
  }

  study
}

fn add_file(edit study: Study, file: cli.File?) {
  text = io.reader_or_stdin(file?.path()).read_all() catch e { fail BadInput { message: "{e}" } }
  statements.add_lines(edit study, text) catch e {
    name = file?.text() else "standard input"
    fail BadInput { message: "{name}, line {e.number}: {e.message}" }
  }
}

// Returns whether the signs end up right.
fn play(study: Study, options: Options, print: fn([u8]) fails io.Error) -> Bool {
  // They always do, unless an open passage's cable is dead for good.
  claim if succeeds { result or study.leaves_a_cable_dead() }

  report = Report(study.mine, options.heights)
  var simulation = Simulation(study, options.seed)
  var evacuation = Evacuation(study, options.seed, options.steps)
  if options.summary {
    simulation.finish()
  } else {
    print("Signs at the start\n{report.signs(simulation.outcomes(study.mine))}\n")
    play_timeline(edit simulation, edit evacuation, report, print)
  }

  proof simulations.ends_settled(simulation)
  outcomes = simulation.outcomes(study.mine)
  print_ending(simulation, outcomes, evacuation.miners, report, print)
  outcomes.all(outcome => outcome.is_right())
}

// Finishes the run, and prints each line as it comes, since there may be too many to keep.
fn play_timeline(
  edit simulation: Simulation,
  edit evacuation: Evacuation,
  report: Report,
  print: fn([u8]) fails io.Error,
) {
  proved require simulation.overlooks_nothing()
  claim if succeeds { simulation.is_played_out() }
  claim identical(simulation.study, old simulation.study)

  print("Timeline\n")
  loop {
    entry = simulation.advance()
    while evacuation.next_before(entry?.time) is some(sighting) {
      print(report.step(evacuation.miners[sighting.miner].name, sighting.step))
    }

    print(report.entry(entry else break))
  }

  print("\n")
}

fn print_ending(
  simulation: Simulation,
  outcomes: [Outcome],
  miners: [Miner],
  report: Report,
  print: fn([u8]) fails io.Error,
) {
  print("Signs at the end\n{report.signs(outcomes)}\n")
  print("Directed to shelter\n{report.shelters(outcomes, simulation.closed)}\n")
  if not miners.is_empty() { print("Miners\n{report.miners(miners)}\n") }
  is_quiet = simulation.network.is_quiet()
  print(reports.messages(simulation.cables.traffic, simulation.last_change, is_quiet))
  print(report.verdict(outcomes))
}

fn main() -> u8 {
  options = cli.read<Options>("arrows") catch e { return cli.report(e) }
  study = read_study(options.files) catch e {
    return io.report(2, "arrows: {system.unquoted_line(e.message)}")
  }

  var is_right = false
  io.with_stdout(print => { is_right = play(study, options, print) }) catch e {
    return io.report(3, "arrows: the output is incomplete: {e}")
  }

  if is_right { 0 } else { 1 }
}
