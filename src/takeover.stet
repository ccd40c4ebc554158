// Chooses the spares for the lines that are down. The other lines are matched too, after them,
// which steers the choice away from the spares that those lines can least do without. That plan is
// made as if no silent server will return, and is then weighed against those that are as good.
import ./cheapest { Cost, Offer }
import ./matching { Assignment, is_allowed, is_best, is_best_start }
import ./protocol { MachineId }

// A line that's to be handed over now, if there are enough spares.
pub data Due {
  ready: List<MachineId>,        // the spares that could take it over now
  coming: List<MachineId> = [],  // those that could after a handback
}

// A line that isn't to be handed over yet, as when its owner may still have authority.
pub data Bystander {
  ready: List<MachineId>,
  coming: List<MachineId> = [],  // none, if it's healthy
  wired_count: Size,             // how many free spares are wired to it
  due_at: Duration? = none,      // when its lease ends, if its owner has gone silent
  is_down: Bool = false,         // Its lease has ended, and it's waiting for a steady spare.
}

pub spec fn due_options(down: [Due]) -> [List<MachineId>] { down.map(line => line.ready) }

pub spec fn waiting_options(bystanders: [Bystander]) -> [List<MachineId>] {
  bystanders.filter(line => line.is_down).map(line => line.ready)
}

pub data Choice {
  spares: Assignment,  // for the lines that are down

  // The only spares of healthy lines that can be kept even once the silent lines have taken theirs.
  // It's empty if no silent line is due to get one.
  promised: Set<MachineId>,
}

// An earlier line wins a tie. `promised` is from the last choice for the same failure.
pub fn choose(
  down: [Due],
  bystanders: [Bystander],
  machine_count: Size,
  promised: Set<MachineId> = Set(),
) -> Choice {
  claim result.spares.size == down.size and is_allowed(due_options(down), result.spares)
  claim is_best(due_options(down), result.spares, down.size)
  claim is_best_start(due_options(down) + waiting_options(bystanders), result.spares)

  stakes = stakes_of(bystanders, machine_count, promised)
  ranked = by_need(bystanders, stakes)

  // The waiting lines come straight after those that are due, so the choice is best for them all.
  waiting = ranked.filter(line => line.is_down)
  others = waiting + ranked.filter(line => not line.is_down)
  options = down.map(line => line.ready) + others.map(line => line.ready)
  var assignment = matching.assign(options, machine_count)

  // Weighing is slow, so it's skipped if there's nothing to gain. And it's only tested, so rule 4
  // rests on the matching: a rival plan has to restore as many.
  if may_gain(down, others, stakes, assignment) {
    rival = weigh(down, others, stakes, assignment)
    if matching.is_as_good(options, rival, assignment, down.size)
        and matching.is_as_good(options, rival, assignment, down.size + waiting.size) {
      assignment = rival
    }
  }

  spares = copy assignment[..down.size]

  proof matching.same_lines_served(assignment, spares, down.size)
  proof matching.best_start_in_any_order(
    due_options(down),
    waiting_options(ranked),
    waiting_options(bystanders),
    options,
    assignment,
  )

  Choice { spares, promised: promises(others, assignment[down.size..]) }
}

// The silent lines come first among the bystanders.
fn promises(bystanders: [Bystander], assignment: [Size?]) -> Set<MachineId> {
  var promised = Set<MachineId>(), is_takeover_due = false
  for at, line in bystanders {
    spare = assignment[at] else continue
    if line.due_at is not none {
      is_takeover_due = true
    } else if is_takeover_due and line.ready.size == 1 {
      promised.add(spare)
    }
  }

  promised
}

// Lines that fail together don't lose their leases together, so the silent ones come first: they
// are probably about to need a spare. Then come those with the fewest spares to choose from. A
// promise is kept first, since an earlier takeover may have spent another line's spare to allow it.
fn by_need(bystanders: [Bystander], stakes: [Stake]) -> List<Bystander> {
  claim is_permutation(result, bystanders)

  bystanders.sorted_by(line => {
    stake = if line.ready is [only] { stakes[only] } else { Stake {} }
    (
      line.due_at is none,
      line.due_at else 0s,
      line.ready.size,
      not stake.is_promised,
      -stake.lines,
      line.wired_count,
    )
  })
}

// How many bystanders have no other spare than this one, and whether it was promised to them.
data Stake { lines: Size = 0, is_promised: Bool = false }

fn stakes_of(
  bystanders: [Bystander],
  machine_count: Size,
  promised: Set<MachineId>,
) -> List<Stake> {
  var stakes = List.filled(machine_count, Stake {})
  for line in bystanders {
    if line.ready is [only] {
      stakes[only] = Stake { lines: stakes[only].lines + 1, is_promised: promised.has(only) }
    }
  }

  stakes
}

type Need = due | waiting | silent | healthy

fn Bystander.need(self) -> Need {
  if @is_down { :waiting } else if @due_at is not none { :silent } else { :healthy }
}

const tier_count = 8

// What it costs to plan a spare for a line. These are the tiers, of which the first counts most:
// - the lines that ready spares restore: those that are due, with those that are waiting, and with
//   those that are silent
// - the lines that are restored once the coming spares are free: those that are down, and with
//   those that are silent
// - the promises that are broken, and the lines that lose their only spare, by the whole plan
// - the lines that lose it now, which is all that's lost if the silent servers return.
fn amounts(need: Need, is_ready: Bool, stake: Stake) -> [Int; tier_count] {
  broken = if stake.is_promised { 1 } else { 0 }
  match (need, is_ready) {
    (:due, true) => [-1, -1, -1, -1, -1, broken, stake.lines, stake.lines]
    (:waiting, true) => [0, -1, -1, -1, -1, broken, stake.lines, 0]
    (:silent, true) => [0, 0, -1, 0, -1, broken, stake.lines, 0]
    (:due | :waiting, false) => [0, 0, 0, -1, -1, 0, 0, 0]
    (:silent, false) => [0, 0, 0, 0, -1, 0, 0, 0]
    (:healthy, _) => [0; tier_count]
  }
}

// The matching's plan is the best already, unless it spends an only spare or a spare is coming
// free.
fn may_gain(down: [Due], others: [Bystander], stakes: [Stake], plan: [Size?]) -> Bool {
  is_any_coming =
    down.any(line => not line.coming.is_empty()) or others.any(line => not line.coming.is_empty())
  plan[..down.size].any(choice => {
    choice is some(spare) and (stakes[spare].lines > 0 or is_any_coming)
  })
}

// The ready spares of the plan that costs least. An earlier line wins a tie for those, and then the
// `first` plan does.
fn weigh(down: [Due], others: [Bystander], stakes: [Stake], first: [Size?]) -> Assignment {
  lines = down.map(line => (Need.due, line.ready, line.coming))
    + others.map(line => (line.need(), line.ready, line.coming))

  // A kept spare is both ready for its own line and coming free, so those count as two.
  offers = List.filled_by(lines.size, at => {
    (need, ready, coming) = lines[at]
    var own = List<Offer>()
    for spare in ready {
      var cost = numbered(amounts(need, true, stakes[spare]))
      cost.push((tier_count + at, -1))
      if first[at] == spare { cost.push((tier_count + lines.size, -1)) }
      own.push(Offer { spare, cost: Cost.of(cost) })
    }

    for spare in coming {
      cost = numbered(amounts(need, false, Stake {}))
      own.push(Offer { spare: stakes.size + spare, cost: Cost.of(cost) })
    }

    own
  })

  cheapest.assign(offers, 2 * stakes.size).map(choice => {
    if choice is some(spare) and spare < stakes.size { spare } else { none }
  })
}

fn numbered(tiers: [Int]) -> List<(Size, Int)> {
  List.filled_by(tiers.size, tier => (Size(tier), tiers[tier]))
}
