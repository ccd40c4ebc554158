pub fn healthy(take ready: List<MachineId>) -> Bystander {
  Bystander { wired_count: ready.size, ready }
}

test "another line's only spare is left alone" {
  expect choose([[0, 1]], [healthy([0])], 2).spares == [1]
  expect choose([[0, 1]], [healthy([1])], 2).spares == [0]
}

test "a line that's down gets another line's only spare if it has no other" {
  expect choose([[0]], [healthy([0])], 1).spares == [0]
}

test "of two spares that are relied on, the one that fewer lines need is spent" {
  expect choose([[0, 1]], [healthy([1]), healthy([0]), healthy([0])], 2).spares == [1]
}

test "a line that could be covered again gives up its spare before one that couldn't" {
  expect choose([[0, 1]], [Bystander { ready: [1], wired_count: 2 }, healthy([0])], 2).spares == [1]
}

test "a spare is held back for a line that has gone silent, even at a healthy line's cost" {
  silent = Bystander { ..healthy([0]), due_at: 1s }
  expect choose([[0, 1]], [healthy([1]), healthy([1]), silent], 2).spares == [1]
}

test "a spare is held back for a line that's waiting, ahead of one whose lease has yet to end" {
  silent = Bystander { ..healthy([1]), due_at: 1s }
  waiting = Bystander { ..healthy([0]), due_at: 1s, is_down: true }
  expect choose([[0, 1]], [silent, waiting], 2).spares == [1]
}

test "two lines that are down don't use up both spares of a third" {
  expect choose([[0, 2], [1, 3]], [healthy([0, 1])], 4).spares != [0, 1]
}

test "only spares are promised while a silent line has yet to take its own" {
  silent = Bystander { ..healthy([1, 2]), due_at: 1s }
  expect choose([[0]], [healthy([2]), healthy([3, 4]), silent], 5).promised == Set.of([2])
  expect choose([[0]], [healthy([2])], 5).promised.is_empty()
}

test "a promised spare is kept ahead of another only spare, but not from a line that's down" {
  expect choose([[0, 1]], [healthy([0]), healthy([0]), healthy([1])], 2, Set.of([1])).spares == [0]
  expect choose([[1]], [healthy([1])], 2, Set.of([1])).spares == [1]
}

test "a spare is left to the silent line whose only spare it is, if another does as well" {
  expect choose([[0, 1]], [silent([0, 1], 1s), silent([0], 2s)], 2).spares == [1]
  expect choose([[0, 1]], [silent([0], 1s), silent([1], 2s), healthy([1])], 2).spares == [0]
}

test "the plan keeps an only spare from the silent lines, though that spends another now" {
  others = [silent([1, 2], 1s), healthy([0]), healthy([2]), healthy([2])]
  expect choose([[0, 1]], others, 3).spares == [0]
}

fn spares_in(row: [Bool; 4]) -> List<MachineId> {
  List.filled_by(4, spare => Size(spare)).filter(spare => row[spare])
}

// Ranks an outcome by the lines that it restores, and then by those that keep their only spare.
pub fn merit(spent: [MachineId], bystanders: [Bystander]) -> (Int, Int) {
  (spent.size, bystanders.count(line => line.ready is [only] and not spent.has(only)))
}

pub fn best_merit(
  down: [List<MachineId>],
  bystanders: [Bystander],
  spent: [MachineId],
) -> (Int, Int) {
  spares = down.first() else return merit(spent, bystanders)
  var best = best_merit(down[1..], bystanders, spent)
  for spare in spares.filter(spare => not spent.has(spare)) {
    other = best_merit(down[1..], bystanders, spent + [spare])
    if other > best { best = other }
  }

  best
}

type Spare = Size where it < 4

test "no other choice restores more lines, or as many while more keep their only spare" (
  down_rows: [[Bool; 4]; 3],
  healthy_rows: [[Bool; 4]; 3],
  only_spares: List<Spare>,
) {
  down = down_rows.map(row => spares_in(row))
  bystanders =
    healthy_rows.map(row => healthy(spares_in(row))) + only_spares.map(only => healthy([only]))
  spent = choose(down, bystanders, 4).spares.filter_map(choice => choice)
  expect merit(spent, bystanders) == best_merit(down, bystanders, [])
}

pub fn silent(take ready: List<MachineId>, due_at: Duration) -> Bystander {
  Bystander { ..healthy(ready), due_at }
}

// Each way to give these lines their own spares, or none.
pub fn every_choice(down: [List<MachineId>]) -> List<Assignment> {
  spares = down.last() else return [[]]
  var choices = List<Assignment>()
  for earlier in every_choice(down[..down.size - 1]) {
    choices.push(earlier + [none])
    for spare in spares.filter(spare => not earlier.has(spare)) { choices.push(earlier + [spare]) }
  }

  choices
}

// Ranks a choice by the lines that it restores, by those that are waiting, by the best that could
// follow if no silent server returns, and last by how things stand if they all do.
pub fn prospects(choice: Assignment, bystanders: [Bystander]) -> List<Int> {
  spent = choice.filter_map(spare => spare)
  waiting = bystanders.filter(line => line.is_down).map(line => line.ready)
  failed = bystanders.filter(line => line.due_at is not none).map(line => line.ready)
  (restored, kept) = best_merit(failed, bystanders.filter(line => line.due_at is none), spent)
  [spent.size, matching.most_served(waiting, spent), restored, kept, merit(spent, bystanders).1]
}

type Health = heard | silent | waiting

// Some lines have one spare, as few random rows do.
data Drawn { health: Health, spares: List<Spare> }

fn Drawn.bystander(self, due_at: Duration) -> Bystander {
  ready = Set.of(@spares.first_items(3).map(spare => Size(spare))).keys()
  match @health {
    :heard => healthy(ready)
    :silent => silent(ready, due_at)
    :waiting => Bystander { ..silent(ready, due_at), is_down: true }
  }
}

test "no other choice is better if no silent server returns, or as good and better if all do" (
  down_rows: [[Bool; 4]; 2],
  others: [Drawn; 5],
) {
  down = down_rows[..each(1, 2)].map(row => spares_in(row))
  bystanders = List.filled_by(5, at => others[at].bystander(1s * at))
  expect prospects(choose(down, bystanders, 4).spares, bystanders)
    == every_choice(down).map(choice => prospects(choice, bystanders)).max()
}
