const server: MachineId = 0
const spare: MachineId = 2

fn step(steps: Size) -> State { State { steps, checksum: u64(steps) } }

// The server has taken three steps on line 0, and acknowledged two.
fn under_way() -> Audit {
  var factory = Factory.new()
  factory.add_line("press", "p1")
  factory.add_line("weld", "w1")

  var audit = Audit.new(factory)
  expect audit.start(server, 0, step(0), []) is none
  for steps in 0..3 {
    expect audit.step(server, 0, step(steps), step(steps + 1)) is none
  }

  expect audit.acknowledge(server, 0, step(2)) is none
  audit
}

test "a takeover may keep or drop the steps that weren't acknowledged" {
  var audit = under_way()
  expect audit.start(spare, 0, step(each(2, 3)), [(1, 1)]) is none
}

test "a takeover from an older, a different or an invented state is a breach" {
  var audit = under_way()
  state = each(step(1), State { steps: 2, checksum: 99 }, step(4))
  expect audit.start(spare, 0, state, []) == :lost_state(spare, 0)
}

test "a takeover while the old server is still entitled is a breach" {
  var audit = under_way()
  expect audit.start(spare, 0, step(3), [(server, 0)]) == :two_owners(spare, 0)
}

test "an old server that acts after a takeover is a breach" {
  var audit = under_way()
  _ = audit.start(spare, 0, step(3), [])
  expect audit.step(server, 0, step(3), step(4)) == :two_owners(server, 0)
  expect audit.acknowledge(server, 0, step(3)) == :two_owners(server, 0)
}

test "a spare that takes on a second line is a breach" {
  var audit = under_way()
  _ = audit.start(spare, 0, step(3), [])
  expect audit.start(spare, 1, step(0), [(spare, 0)]) == :two_lines(spare, 1)
  expect audit.step(spare, 0, step(3), step(4)) == :two_lines(spare, 0)
}

test "a handback has to go on from the very last step, acknowledged or not" {
  var audit = under_way()
  expect audit.start(spare, 0, step(3), []) is none
  if each(false, true) { expect audit.step(spare, 0, step(3), step(4)) is none }

  last = audit.lines[0].latest
  state = each(step(1), step(2), step(3), step(4), State { ..last, checksum: 99 })
  expect audit.start(server, 0, state, [], is_handback: true)
    == if state == last { none } else { :dropped_step(server, 0) }
}

test "only the runner's steps count as taken" {
  var audit = under_way()
  _ = audit.start(spare, 0, step(2), [])
  expect audit.lines[0].latest == step(2)
  _ = audit.step(spare, 0, step(2), step(3))
  _ = audit.step(server, 0, step(3), step(4))
  expect audit.lines[0].latest == step(3)
}

type Few = Size where it < 6
data Move { is_acknowledgment: Bool, from: Few }

// The model names each state by the whole path of steps that led to it.
test "a state is refused just if its path doesn't begin with the acknowledged one" (
  moves: List<Move>,
) {
  var audit = under_way()
  var states: List<State> = [step(0), step(1), step(2), step(3)]
  var paths: List<List<Int>> = [[], [1], [1, 2], [1, 2, 3]], acknowledged: List<Int> = [1, 2]
  for move in moves {
    at = max(states.size - 1 - move.from, 0)
    (from, path) = (states[at], paths[at])
    if move.is_acknowledgment {
      is_safe = path.first_items(acknowledged.size) == acknowledged
      expect (audit.acknowledge(server, 0, from) is none) == is_safe
      if is_safe { acknowledged = path }
    } else {
      to = State { steps: from.steps + 1, checksum: u64(states.size) }
      longer = path + [states.size]
      expect (audit.step(server, 0, from, to) is none)
        == (longer.first_items(acknowledged.size) == acknowledged)
      states.push(to)
      paths.push(longer)
    }
  }
}

// For the tests of whole runs.
pub fn would_accept(audit: Audit, line: LineId, state: State) -> Bool {
  audit.lines[line].has_all_acknowledged(state)
}
