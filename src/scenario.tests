import ./factory { Hardware }

const two_lines = "line press server p1\nline weld server w1\n"

test "a factory and its events are read, with comments and blank lines" {
  scenario = parse(
    two_lines + """
      spare north slots 1 wired weld press  # It can't follow both.

      clock north 97%
      loss 10%
      at 1.5s crash p1 coordinator
      at 250ms cut w1 north
      """
  )
  expect scenario.factory.machines[2] == Hardware { name: "north", slots: 1, wired: [1, 0] }
  expect scenario.speeds.get(:machine(2)) == 97
  expect scenario.events == [
    Event { at: 0s, action: :network(:loss(10)) },
    Event { at: 1500ms, action: :crash(:machine(0)) },
    Event { at: 1500ms, action: :crash(:coordinator) },
    Event { at: 250ms, action: :network(:cut(:machine(1), :machine(2))) },
  ]
  expect scenario.length == 6500ms
}

expect parse(two_lines + "run 2m").length == 120s

test "a run goes on for 3s and twice the longest lease, even one that's refused or set back" {
  (rest, length) = each(
    ("", 5s),
    ("lease 5s", 13s),
    ("lease 5s\nrun 2s", 2s),
    ("at 2s lease 1s\nat 1s lease 60s", 125s),
    ("crash coordinator\nat 1s lease 2.5s", 9s),
  )
  expect parse(two_lines + rest).length == length
}

fn complaint(line: Str) -> Text {
  _ = parse(two_lines + line) catch e { return e.message.trim_prefix("line 3: ") }
  "none"
}

test "each mistake is explained" {
  expect parse("") fails Invalid { message: "the factory has no lines" }
  expect parse("\nline a") fails Invalid { message: "line 2: expected line NAME server NAME" }
  expect complaint("line p1 server x") == "the name p1 is taken"
  expect complaint("line x server coordinator") == "the name coordinator is taken"
  expect complaint("line x\u{1b} server y") == "a name can't have control characters"
  expect complaint("spare s slots 1 wired") == "expected spare NAME slots COUNT wired LINE..."
  expect complaint("spare s slots 0 wired press") == "a spare needs at least one slot"
  expect complaint("spare s slots 1 wired p1") == "no line is named p1"
  expect complaint("spare s slots 1 wired weld weld") == "s is wired to weld twice"
  expect complaint("at 1s crash press") == "press is a line, so name its server instead"
  expect complaint("at 1s isolate x") == "no machine is named x"
  expect complaint("at 1s handback") == "expected handback LINE..."
  expect complaint("at 4s handback press p1") == "no line is named p1"
  expect complaint("auto-handback") == "expected auto-handback TIME"
  expect complaint("auto-handback 1s 2s") == "expected auto-handback TIME"
  expect complaint("at 1s auto-handback 1s") == "auto-handback isn't an action"
  expect complaint("at 1s explode p1") == "explode isn't an action"
  expect complaint("loss 101%") == "expected a share from 0% to 100%, but found 101%"
  expect complaint("clock p1 0%") == "expected a speed from 50% to 200%, but found 0%"
  expect complaint("delay 5ms 1ms") == "the shorter delay comes first"
  expect complaint("run 1s\nat 2s crash p1") == "the run ends at 1s, before the event at 2s"

  time = each("5", "-1s", "nans", "infs", "1e99s")
  expect complaint("{each("run", "auto-handback")} {time}")
    == "expected a time such as 20ms or 1.5s, but found {time}"
}

test "a lease is from 1s to 60s, in any unit" {
  (word, length) = each(("1s", 1s), ("1000ms", 1s), ("2.5s", 2500ms), ("60000ms", 60s), ("1m", 60s))
  expect parse(two_lines + "at 2s lease {word}").events
    == [Event { at: 2s, action: :lease(length) }]
}

test "a lease that's missing or wrong is explained" {
  expect complaint(each("lease", "at 1s lease", "lease 1s 2s")) == "expected lease TIME"
  time = each("0s", "999.999ms", "60.000001s", "2m", "5", "-5s", "nans", "1e99s", "press")
  expect complaint("lease {time}") == "expected a time from 1s to 60s, but found {time}"
}

const vocabulary: List<Text> = """
  line server spare slots wired clock run at crash restart isolate reconnect cut mend loss duplicate
  delay straggle handback auto-handback lease press p1 coordinator new 1 9223372036854775807 1s 5ms 60%
  -1%
  """.words()
  .map(word => "{word}")

test "no line of known words makes the parser panic" (picks: List<u8>) {
  _ = complaint(picks.map(pick => vocabulary[Int(pick) % vocabulary.size]).join(" "))
}
