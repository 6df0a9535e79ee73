import ./cables { Faults }
import ./helpers { every_statement, reading, refusal, study_of }

test "a study has passages, exits and closures" {
  study = study_of("passage a b c\nexit a c\nclose c b at 5 noticed after 1 2")
  expect study.mine.places.map(place => place.neighbors) == [[1], [0, 2], [1]]
  expect study.mine.places.map(place => place.is_exit) == [true, false, true]
  expect study.closures[Passage(1, 2)]
    == Closure { time: 5, first: End { junction: 2, lag: 1 }, second: End { junction: 1, lag: 2 } }
}

test "each mistake is explained" {
  expect refusal("tunnel a b")
    == "a line starts with one of passage, exit, close, lose, duplicate, delay, jam, miner, walk, hold, and not with tunnel"
  expect refusal("passage a") == "expected: passage A B [C ...]"
  expect refusal("passage d d") == "a passage can't lead from d to itself"
  expect refusal("passage b a").starts_with("b and a are already joined")
  expect refusal("exit d") == "no passage so far leads to d"
  expect refusal("close a c at 1") == "there's no passage between a and c"
  expect refusal("close c b at 2") == "the passage between c and b is already closed"
  expect refusal("passage a \u{1B}[2J")
    == "the line has a control character or a mark of text direction, U+001B"
  expect refusal([255]) == "the line isn't UTF-8"
}

test "a time has to be in range" {
  time = each("-1", "1000000001", "99999999999999999999", "1.5", "noon")
  expect refusal("close a b at {time}")
    == "expected a whole number from 0 to 1000000000, and not {time}"
}

test "a study has message faults, and a later setting replaces an earlier one" {
  study = study_of(
    "lose 5\nlose 20%\nduplicate 100\ndelay 2 to 7\npassage a b\njam a b from 1 until 4\njam b a from 9"
  )
  expect study.faults == Faults {
    loss: 20,
    duplication: 100,
    delay: Delay { shortest: 2, longest: 7 },
    outages: Map.of_pairs([
      (Passage(0, 1), [Outage { start: 1, end: 4 }, Outage { start: 9, end: none }]),
    ]),
  }

  expect study_of("delay 3").faults.delay == Delay { shortest: 3, longest: 3 }
}

type Wait = Ticks where it >= 1
type Setting = lose(cables.Percent) | duplicate(cables.Percent) | delay(Wait) | range(Wait, Wait)

test "each fault is as the latest line for it says, in whichever file" (
  files: List<List<Setting>>,
) {
  var study = Study {}, expected = Faults {}
  for settings in files {
    var text = ""
    for setting in settings {
      match setting {
        :lose(chance) => {
          text.add("lose {chance}%\n")
          expected.loss = chance
        }
        :duplicate(chance) => {
          text.add("duplicate {chance}%\n")
          expected.duplication = chance
        }
        :delay(exact) => {
          text.add("delay {exact}\n")
          expected.delay = Delay { shortest: exact, longest: exact }
        }
        :range(a, b) => {
          text.add("delay {min(a, b)} to {max(a, b)}\n")
          expected.delay = Delay { shortest: min(a, b), longest: max(a, b) }
        }
      }
    }

    add_lines(edit study, text)
    expect study.faults == expected
  }
}

test "a fault that makes no sense is refused" {
  expect refusal("lose 101%") == "expected a whole number from 0 to 100, and not 101"
  expect refusal("delay 0") == "expected a whole number from 1 to 1000000000, and not 0"
  expect refusal("delay 5 to 4") == "expected a whole number from 5 to 1000000000, and not 4"
  expect refusal("jam a b from 5 until 5") == "a jam has to end after it starts"
  expect refusal("jam a c from 5") == "there's no passage between a and c"
}

test "miners keep their order, and a name is any word" {
  study = study_of("passage a b\nminer b at a from 7\nminer at at b\nminer 1 at b from 1000000000")
  expect study.miners.keys() == ["b", "at", "1"] and study.mine.places.size == 2
  expect study.miners.values().map(start => (start.junction, start.time))
    == [(0, 7), (1, 0), (1, 1_000_000_000)]
}

test "a passage's own walking time outranks the usual one, and a later line replaces an earlier" {
  expect study_of("passage a b").walking_time(Passage(0, 1)) == 1

  lines = each("walk a b 9\nwalk b a 3\nwalk 8\nwalk 5", "walk 2\nwalk 5\nwalk b a 1\nwalk a b 3")
  study = study_of("passage a b\n{lines}\npassage b c")
  expect study.walking_time(Passage(0, 1)) == 3 and study.walking_time(Passage(1, 2)) == 5
}

test "a miner or a walking time that makes no sense is refused" {
  expect refusal("miner m a") == "expected: miner NAME at A [from TIME]"
  expect refusal("miner m at d") == "no passage so far leads to d"
  expect refusal("miner m at a from -1")
    == "expected a whole number from 0 to 1000000000, and not -1"
  expect reading("passage a b\nminer Jürg at a\nminer Ju\u{308}rg at b from 5").1
    == "line 3: there's already a miner named Jürg"

  expect refusal("walk a b") == "expected: walk [A B] TICKS"
  expect refusal("walk a c 1") == "there's no passage between a and c"
  expect refusal("walk a d 1") == "no passage so far leads to d"
  time = each("0", "1000000001")
  expect refusal(each("walk ", "walk a b ") + time)
    == "expected a whole number from 1 to 1000000000, and not {time}"
}

test "nothing is held by default, and a later hold replaces an earlier one" {
  expect study_of("passage a b").hold == 0
  time = each(0, 1, 1_000_000_000)
  expect study_of("hold 5\npassage a b\nhold {time}").hold == time
}

test "anything else after hold is refused" {
  expect refusal(each("hold", "hold 5 ticks", "hold a 5")) == "expected: hold TICKS"
  time = each("-1", "1000000001", "1.5", "5%", "forever")
  expect refusal("hold {time}") == "expected a whole number from 0 to 1000000000, and not {time}"
}

test "a damaged study is read or refused, without a panic" (position: u16, new_byte: u8?) {
  var text = copy every_statement.bytes, study = Study {}
  index = Int(position) % text.size
  if new_byte is some(byte) { text[index] = byte } else { text.truncate(index) }
  add_lines(edit study, text) catch e { expect 1 <= e.number <= text.split('\n').count() }
}
