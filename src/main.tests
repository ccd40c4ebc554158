// These tests run the real main on a simulated machine.
import server/scenarios { CommandResult, run_command, start_command, write_file }
import ./runs/factories { lone_press }

const readme: [u8] = embed "../README.md"
const first: [u8] = embed "../examples/first.txt"
const plant: [u8] = embed "../examples/plant.txt"
const plant_report: [u8] = embed "../test/plant.out"
const handback: [u8] = embed "../examples/handback.txt"
const reboot: [u8] = embed "../examples/reboot.txt"
const slow_clock: [u8] = embed "../examples/slow-clock.txt"

fn with_tool(scene: fn()) {
  scenarios.run(main, autostart: false, () => {
    write_file("plant", plant)
    write_file("slow-clock", slow_clock)
    scene()
  })
}

fn indented(text: Str) -> Text {
  text.lines().map(row => if row.is_empty() { "\n" } else { "    {row}\n" }).join("")
}

test "README.md shows the first scenario and its whole report" with scenarios {
  with_tool(() => {
    result = run_command("", input: first.utf8_lossy())
    expect result.exit_code == 0 and result.stdout.contains("HANDBACK")
    expect readme.contains(indented(first.utf8_lossy()))
      and readme.contains(indented(result.stdout))
  })
}

test "the example's report shows each takeover, and what's unprotected after it" with scenarios {
  with_tool(() => {
    expected = CommandResult { stdout: plant_report.utf8_lossy() }
    expect run_command("plant") == expected
    expect run_command("--seed 1", input: plant.utf8_lossy()) == expected
    expect run_command("plant --seed 2") != expected
  })
}

test "the example's five servers fail in turn, and only handbacks save every line" with scenarios {
  with_tool(() => {
    command = "--seed {each(1..=5)}"
    text = handback.utf8_lossy()
    expect run_command(command, input: text).stdout
      .contains("5 takeovers in 29.00s; unprotected: none\n5 handbacks; on a spare: none\n")
    expect run_command(command, input: text.replace("auto-handback 1s", "")).stdout
      .contains("  (down)  ")
  })
}

test "the example's planned reboot stops no line, and without the lease stops both" with scenarios {
  with_tool(() => {
    command = "--seed {each(1..=5)}"
    text = reboot.utf8_lossy()
    stdout = run_command(command, input: text).stdout
    expect stdout.contains("0 takeovers in 10.00s; unprotected: none\n")
    expect not stdout.contains(" stops\n")
    expect run_command(command, input: text.replace("at 1s lease 8s", "")).stdout.count(" stops\n")
      == 2
  })
}

test "a line that stops and resumes on the same server isn't a takeover" with scenarios {
  with_tool(() => {
    stdout = run_command("", input: "line a server a1\nat 1s isolate a1\nat 4s reconnect a1").stdout
    expect stdout.contains("s  a stops\n") and stdout.count("s  a resumes on a1\n") == 1
    expect stdout.contains("0 takeovers in 9.00s; unprotected: a\n")
  })
}

test "a broken rule is reported once, and the exit code is 1" with scenarios {
  with_tool(() => {
    result = run_command("slow-clock")
    expect result.exit_code == 1 and result.stdout.ends_with("THE AUDIT SAW A RULE BROKEN.\n")
    expect result.stdout.count("RULE BROKEN: p1 runs press while another machine may") == 1
  })
}

test "each broken rule is shown when it happens" with scenarios {
  with_tool(() => {
    stdout = """
         0.75s  cover changes
                  north is ready for press
                  unprotected: none
         2.00s  p1 is isolated
         3.16s  TAKEOVER: north takes press from p1
                  starts from step 19, with 19 acknowledged
                  unprotected: press
         3.16s  RULE BROKEN: north runs press while another machine may
         3.20s  cover changes
                  north is used up
                  unprotected: press
         3.22s  RULE BROKEN: p1 runs press while another machine may

      line   runs on  acknowledged  ready spares
      press  north              36  (none)

      1 takeover in 4.00s; unprotected: press
      The network lost 56 of 278 messages.
      THE AUDIT SAW A RULE BROKEN.

      """
    expect run_command("", input: "{lone_press}\nclock p1 50%\nat 2s isolate p1\nrun 4s\n")
      == CommandResult { exit_code: 1, stdout }
  })
}

test "random faults depend only on the seed" with scenarios {
  with_tool(() => {
    result = run_command("plant --faults 20 --seed 7")
    expect result.exit_code == 0 and result == run_command("plant --faults 20 --seed 7")
    expect ["restarts", "is isolated", "is mended"].all(fault => result.stdout.contains(fault))
    expect run_command("plant --faults -1").exit_code == 2
  })
}

test "random faults are shown like a scenario's own" with scenarios {
  with_tool(() => {
    write_file("factory.txt", "{lone_press}\nrun 8s\n")
    stdout = """
         0.65s  cover changes
                  north is ready for press
                  unprotected: none
         4.24s  north is isolated
         4.65s  cover changes
                  north is ready for no line
                  unprotected: press
         4.86s  north is reconnected
         5.03s  the link between p1 and north is cut
         6.47s  the link between p1 and north is mended
         6.60s  cover changes
                  north is ready for press
                  unprotected: none
         7.88s  north is isolated

      line   runs on  acknowledged  ready spares
      press  p1                162  north

      0 takeovers in 8.00s; unprotected: none
      The network lost 85 of 875 messages.
      The audit saw no rule broken.

      """
    expect run_command("factory.txt --seed 7 --faults 3") == CommandResult { stdout }
  })
}

fn refusal(message: Str) -> CommandResult {
  CommandResult { exit_code: 2, stderr: "spares: {message}\n" }
}

test "a scenario that can't be read is refused" with scenarios {
  with_tool(() => {
    write_file("binary", [u8(255)])
    expect run_command("x") == refusal("\"x\": no such file or folder")
    expect run_command("binary") == refusal("the scenario isn't UTF-8")
    expect run_command("", input: "crash x") == refusal("line 1: no machine is named x")
    expect run_command("", input: "{lone_press}\nat 4s handback p1\n")
      == refusal("line 3: no line is named p1")
    expect run_command("", input: "{lone_press}\nauto-handback soon\n")
      == refusal("line 3: expected a time such as 20ms or 1.5s, but found soon")
    expect run_command("", input: "{lone_press}\nat 1s lease 999ms\n")
      == refusal("line 3: expected a time from 1s to 60s, but found 999ms")
    expect run_command("", input: "{lone_press}\nlease 61s\n")
      == refusal("line 3: expected a time from 1s to 60s, but found 61s")
    expect run_command("", input: "{lone_press}\nrun 1s\nat 2s crash p1\n")
      == refusal("the run ends at 1s, before the event at 2s")
  })
}

test "a reader that goes away ends the tool with 141" with scenarios {
  with_tool(() => {
    process = start_command("plant")
    process.close_output()
    expect process.wait_for_exit(1m) == 141
  })
}
