test "every line gets one spare before any gets two" {
  expect plan([Line { options: [0, 1] }, Line { options: [0, 1] }], [1, 2])
    == [Move { spare: 1, line: 0 }, Move { spare: 0, line: 1 }, Move { spare: 1, line: 1 }]
}

test "an extra shadow gives way to a line that has none" {
  expect plan([Line { options: [0, 1], ready: [0, 1] }, Line { options: [1] }], [0, 0])
    == [Move { spare: 1, line: 1, instead_of: 0 }]
}

test "a line moves aside, and keeps its old spare until the new one is ready" {
  needy = Line { options: [0] }
  expect plan([Line { options: [0, 1, 2], ready: [0] }, needy], [0, 1, 0])
    == [Move { spare: 1, line: 0 }]
  expect plan([Line { options: [0, 1, 2], ready: [0], joining: [1] }, needy], [0, 0, 0]).is_empty()
}

test "a line that's already moving aside doesn't take a third line's extra spare as well" {
  moving = Line { options: [0, 1, 2], ready: [0], joining: [1] }
  lines = [moving, Line { options: [0] }, Line { options: [2, 3], ready: [2, 3] }]
  expect plan(copy lines, [0, 0, 0, 0]).is_empty()
}

test "one line isn't uncovered to cover another" {
  expect plan([Line { options: [0] }, Line { options: [0], ready: [0] }], [0]).is_empty()
}

test "a line isn't given back a spare that it lost in the same round" {
  lines = [
    Line { options: [0, 1], ready: [0, 1] },
    Line { options: [0] },
    Line { options: [1] },
    Line { options: [0, 2], ready: [0, 2] },
  ]
  expect plan(copy lines, [0, 0, 0]) == [Move { spare: 0, line: 1, instead_of: 0 }]
}

// Tries every way to give each line a slot, and returns the most lines that any covers.
pub fn most_covered(options: [List<MachineId>], slots: [Size]) -> Int {
  spares = options.first() else return 0
  var most = most_covered(options[1..], slots)
  for spare in spares.filter(spare => slots[spare] > 0) {
    var left = copy slots
    left[spare] -= 1
    most = max(most, 1 + most_covered(options[1..], left))
  }

  most
}

type Wire = absent | unused | ready | joining
type Slots = Size where 1 <= it <= 2

// `is_slow` says in which rounds a line's new shadows fail to catch up.
test "from any cover, the rounds reach the widest one, and never uncover a line" (
  wires: [[Wire; 4]; 7],
  slots: [Slots; 4],
  is_slow: [[Bool; 7]; 5],
) {
  capacity = slots.map(count => Size(count))
  var room = copy capacity, lines = List.filled(7, Line {})
  for id, row in wires {
    for spare, wire in row {
      if wire != :absent { lines[id].options.push(spare) }
      if wire is :absent | :unused or room[spare] == 0 { continue }
      room[spare] -= 1
      if wire == :ready { lines[id].ready.push(spare) } else { lines[id].joining.push(spare) }
    }
  }

  for round in 0..30 {
    moves = plan(lines, room)
    expect moves.all(move => lines[move.line].candidates().has(move.spare))
    for move in moves {
      expect lines[move.line].candidates().has(move.spare)
      lines[move.line].joining.push(move.spare)
      if move.instead_of is some(dropped) {
        expect lines[dropped].ready.has(move.spare) and lines[dropped].ready.size > 1
        lines[dropped].ready.retain(spare => spare != move.spare)
      } else {
        expect room[move.spare] > 0
        room[move.spare] -= 1
      }
    }

    for id in 0..lines.size {
      if round < is_slow.size and is_slow[round][id] { continue }
      caught_up = replace(edit lines[id].joining, [])
      lines[id].ready += caught_up
    }
  }

  expect plan(lines, room).is_empty()
  expect lines.count(line => not line.ready.is_empty())
    == most_covered(lines.map(line => line.options), capacity)
  expect lines.all(line => line.candidates().all(spare => room[spare] == 0))
}

fn stalled(times: [(MachineId, Duration)]) -> Map<MachineId, Duration> { Map.of_pairs(copy times) }

test "a line takes an extra shadow's slot, though it's asking a spare that has stalled" {
  needy = Line { options: [0, 1], joining: [0], stalled_at: stalled([(0, 1s)]) }
  expect plan([Line { options: [1, 2], ready: [1, 2] }, needy], [0, 0, 0])
    == [Move { spare: 1, line: 1, instead_of: 0 }]
}

test "a slot goes to a line that hasn't stalled on it, or else to the one that did longest ago" {
  lines = [3s, 1s, 2s].map(at => Line { options: [0], stalled_at: stalled([(0, at)]) })
  expect plan(copy lines, [1]) == [Move { spare: 0, line: 1 }]
  expect plan(lines + [Line { options: [0] }], [1]) == [Move { spare: 0, line: 3 }]
}

test "a line that has had its turn at one spare doesn't go first at the next" {
  expect plan(
    [Line { options: [1], stalled_at: stalled([(0, 1s)]) }, Line { options: [1] }],
    [0, 1],
  ) == [Move { spare: 1, line: 1 }]
}

test "a line moves aside for one that has stalled on its spare, even to a spare in doubt" {
  needy = Line { options: [0], stalled_at: stalled([(0, 1s)]) }
  holder = Line { options: [0, 1], ready: [0], stalled_at: stalled([(each(1, 2), 2s)]) }
  expect plan([needy, holder, Line { options: [1, 2], ready: [1, 2] }], [0, 0, 0])
    == [Move { spare: 1, line: 1, instead_of: 2 }]
}
