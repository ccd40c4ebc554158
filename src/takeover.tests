fn line_with(standing: Standing, take ready: List<MachineId>) -> Line {
  Line { standing, wired_count: ready.size, ready }
}

pub fn due(take ready: List<MachineId>) -> Line { line_with(:due, ready) }
pub fn healthy(take ready: List<MachineId>) -> Line { line_with(:healthy, ready) }

pub fn silent(take ready: List<MachineId>, lease_end: Duration) -> Line {
  line_with(:silent(lease_end), ready)
}

test "another line's only spare is left alone" {
  expect choose([due([0, 1]), healthy([0])], 2).spares == [1]
  expect choose([due([0, 1]), healthy([1])], 2).spares == [0]
}

test "a line that's down gets another line's only spare if it has no other" {
  expect choose([due([0]), healthy([0])], 1).spares == [0]
}

test "of two spares that are relied on, the one that fewer lines need is spent" {
  expect choose([due([0, 1]), healthy([1]), healthy([0]), healthy([0])], 2).spares == [1]
}

test "a line that could be covered again gives up its spare before one that couldn't" {
  expect choose([due([0, 1]), Line { ..healthy([1]), wired_count: 2 }, healthy([0])], 2).spares
    == [1]
}

test "a spare is held back for a line that has gone silent, even at a healthy line's cost" {
  expect choose([due([0, 1]), healthy([1]), healthy([1]), silent([0], 1s)], 2).spares == [1]
}

test "a spare is held back for a line that's waiting, ahead of one whose lease has yet to end" {
  waiting = line_with(each(:waiting(1s), :stopped), [0])
  expect choose([due([0, 1]), silent([1], 1s), waiting], 2).spares == [1]
}

test "two lines that are down don't use up both spares of a third" {
  expect choose([due([0, 2]), due([1, 3]), healthy([0, 1])], 4).spares != [0, 1]
}

test "only spares are promised while a silent line has yet to take its own" {
  expect choose([due([0]), healthy([2]), healthy([3, 4]), silent([1, 2], 1s)], 5).promised
    == Set.of([2])
  expect choose([due([0]), healthy([2])], 5).promised.is_empty()
}

test "a promised spare is kept ahead of another only spare, but not from a line that's down" {
  expect choose([due([0, 1]), healthy([0]), healthy([0]), healthy([1])], 2, Set.of([1])).spares
    == [0]
  expect choose([due([1]), healthy([1])], 2, Set.of([1])).spares == [1]
}

test "a spare is left to the silent line whose only spare it is, if another does as well" {
  expect choose([due([0, 1]), silent([0, 1], 1s), silent([0], 2s)], 2).spares == [1]
  expect choose([due([0, 1]), silent([0], 1s), silent([1], 2s), healthy([1])], 2).spares == [0]
}

test "the plan keeps an only spare from the silent lines, though that spends another now" {
  others = [silent([1, 2], 1s), healthy([0]), healthy([2]), healthy([2])]
  expect choose([due([0, 1])] + others, 3).spares == [0]
}

fn spares_in(row: [Bool; 4]) -> List<MachineId> {
  List.filled_by(4, spare => Size(spare)).filter(spare => row[spare])
}

// Ranks an outcome by the lines that it restores, and then by those that keep their only spare.
pub fn merit(spent: [MachineId], bystanders: [Line]) -> (Int, Int) {
  (spent.size, bystanders.count(line => line.ready is [only] and not spent.has(only)))
}

pub fn best_merit(down: [List<MachineId>], bystanders: [Line], spent: [MachineId]) -> (Int, Int) {
  spares = down.first() else return merit(spent, bystanders)
  var best = best_merit(down[1..], bystanders, spent)
  for spare in spares.filter(spare => not spent.has(spare)) {
    other = best_merit(down[1..], bystanders, spent + [spare])
    if other > best { best = other }
  }

  best
}

type SpareId = Size where it < 4

test "no other choice restores more lines, or as many while more keep their only spare" (
  down_rows: [[Bool; 4]; 3],
  healthy_rows: [[Bool; 4]; 3],
  only_spares: List<SpareId>,
) {
  down = down_rows.map(row => spares_in(row))
  bystanders =
    healthy_rows.map(row => healthy(spares_in(row))) + only_spares.map(only => healthy([only]))
  spent = choose(down.map(ready => due(ready)) + bystanders, 4).spares.filter_map(choice => choice)
  expect merit(spent, bystanders) == best_merit(down, bystanders, [])
}

// Each way to give these lines their own spares, or none.
pub fn every_choice(down: [List<MachineId>]) -> List<Assignment> {
  spares = down.last() else return [[]]
  var choices = List<Assignment>()
  for earlier in every_choice(down[..down.size - 1]) {
    choices.push(earlier + [none])
    for spare in spares.filter(spare => not earlier.has(spare)) { choices.push(earlier + [spare]) }
  }

  choices
}

// How well things turn out after a choice for the lines that are `down`. The waiting lines then
// take what they can, and so do the silent ones if they don't return. It ranks the outcome by the
// lines that are restored, first by ready spares and then by coming ones, and by those that keep
// their only spare. Last comes how things stand if the silent servers all return.
fn prospects(down: [Line], choice: Assignment, bystanders: [Line]) -> List<Int>? {
  spent = choice.filter_map(spare => spare)
  waiting = bystanders.filter(line => line.standing is :waiting(_) | :stopped)
  failed = bystanders.filter(line => line.standing is :silent(_))
  others = bystanders.filter(line => line.standing is :healthy)
  coming = down.map(line => line.coming) + waiting.map(line => line.coming)
  every_choice(waiting.map(line => line.ready.filter(spare => not spent.has(spare))))
    .map(next => {
      taken = choice + next
      used = taken.filter_map(spare => spare)
      left = List.filled_by(taken.size, at => if taken[at] is none { coming[at] } else { List() })
      (restored, kept) = best_merit(failed.map(line => line.ready), others, used)
      later = matching.most_served(left)
      at_last = matching.most_served(left + failed.map(line => line.ready + line.coming), used)
      kept_now = merit(spent, bystanders).1
      outcome: List<Int> = [
        spent.size,
        used.size,
        restored,
        used.size + later,
        used.size + at_last,
        kept,
        kept_now,
      ]
      outcome
    })
    .max()
}

// No choice has better prospects, or as good and restores a line that was declared sooner.
pub fn expect_best(down: [Line], chosen: Assignment, bystanders: [Line]) {
  choices = every_choice(down.map(line => line.ready))
  ranks = choices.map(choice => {
    (
      prospects(down, choice, bystanders) else panic("the waiting lines can go without"),
      choice.map(spare => spare is not none),
    )
  })

  expect choices.find(chosen) is some(at) and ranks[at] == ranks.max()
}

type Health = heard | silent | waiting

// Some lines have one spare, as few random rows do.
data Drawn { health: Health, spares: List<SpareId>, coming: [Bool; 2] }

// Spares 4 and 5 are coming free.
fn coming_in(row: [Bool; 2]) -> List<MachineId> {
  List.filled_by(2, at => Size(4 + at)).filter(spare => row[spare - 4])
}

fn Drawn.bystander(self, lease_end: Duration, is_any_coming: Bool) -> Line {
  ready = Set.of(@spares.first_items(3).map(spare => Size(spare))).keys()
  coming = if is_any_coming { coming_in(@coming) } else { List() }
  match @health {
    :heard => healthy(ready)
    :silent => Line { ..silent(ready, lease_end), coming }
    :waiting => Line { ..line_with(:waiting(lease_end), ready), coming }
  }
}

test "no other choice is better if no silent server returns, or as good and better if all do" (
  down_rows: [[Bool; 4]; 2],
  others: [Drawn; 5],
) {
  down = down_rows[..each(1, 2)].map(row => due(spares_in(row)))
  bystanders = List.filled_by(5, at => others[at].bystander(1s * at, is_any_coming: false))
  expect_best(down, choose(down + bystanders, 4).spares, bystanders)
}

test "no other choice restores as many now, and more once the coming spares are free" (
  down_rows: [([Bool; 4], [Bool; 2]); 4],
  others: [Drawn; 4],
) {
  // With few ready spares, the lines that are down have to compete.
  spare_count = each(1, 2, 4)
  down = down_rows[..each(1, 2, 4)].map(((ready, coming)) => Line {
    ..due(spares_in(ready).filter(spare => spare < spare_count)),
    coming: coming_in(coming),
  })

  bystanders = List.filled_by(each(0, 4), at => others[at].bystander(1s * at, is_any_coming: true))
  expect_best(down, choose(down + bystanders, 6).spares, bystanders)
}

test "a line that has a spare coming gives way to one that hasn't, but never waits for nothing" {
  paint = Line { ..due([0]), coming: [1] }
  expect choose([paint, due([0]), due([0])], 2).spares == [none, 0, none]
  expect choose([paint, paint], 2).spares == [0, none]
  expect choose([paint, silent([0], 1s)], 2).spares == [0]
}

test "of two ways to share out the spares, the one that serves the first line now is taken" {
  // To restore four in the end, the first and the last can go now, or the second and the third.
  down = [
    Line { ..due([0]), coming: [2] },
    Line { ..due([0]), coming: [3] },
    Line { ..due([1]), coming: [2] },
    due([0]),
    Line { ..due([1]), coming: [3] },
  ]

  expect choose(down, 4).spares == [0, none, none, none, 1]
}
