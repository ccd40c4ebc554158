// Chooses the spares for the lines that are down. The other lines are matched too, after them,
// which steers the choice away from the spares that those lines can least do without.
import ./matching { Assignment, is_allowed, is_best, is_best_start, served }
import ./protocol { MachineId }

// A line that isn't to be handed over yet, as when its owner may still have authority.
pub data Bystander {
  ready: List<MachineId>,    // the spares that could take it over now
  wired_count: Size,         // how many free spares are wired to it
  due_at: Duration? = none,  // when its lease ends, if its owner has gone silent
  is_down: Bool = false,     // Its lease has ended, and it's waiting for a steady spare.
}

pub spec fn waiting_options(bystanders: [Bystander]) -> [List<MachineId>] {
  bystanders.filter(line => line.is_down).map(line => line.ready)
}

pub data Choice {
  spares: Assignment,  // for the lines that are down

  // The only spares of healthy lines that can be kept even once the silent lines have taken theirs.
  // It's empty if no silent line is due to get one.
  promised: Set<MachineId>,
}

// `down` lists the ready spares of each line that's down. An earlier line wins a tie. `promised` is
// from the last choice for the same failure.
pub fn choose(
  down: [List<MachineId>],
  bystanders: [Bystander],
  machine_count: Size,
  promised: Set<MachineId> = Set(),
) -> Choice {
  claim result.spares.size == down.size and is_allowed(down, result.spares)
  claim is_best(down, result.spares, down.size)
  claim is_best_start(down + waiting_options(bystanders), result.spares)

  // The waiting lines come straight after those that are due, so the choice is best for them all.
  ranked = by_need(bystanders, machine_count, promised)
  others = ranked.filter(line => line.is_down) + ranked.filter(line => not line.is_down)
  assignment = matching.assign(down + others.map(line => line.ready), machine_count)
  spares = copy assignment[..down.size]

  proof matching.same_lines_served(assignment, spares, down.size)
  proof matching.best_start_in_any_order(
    down,
    waiting_options(ranked),
    waiting_options(bystanders),
    down + others.map(line => line.ready),
    assignment,
  )

  Choice { spares, promised: promises(others, assignment[down.size..]) }
}

// The silent lines come first among the bystanders.
fn promises(bystanders: [Bystander], assignment: [Size?]) -> Set<MachineId> {
  var promised = Set<MachineId>(), is_takeover_due = false
  for at, line in bystanders {
    spare = assignment[at] else continue
    if line.due_at is not none {
      is_takeover_due = true
    } else if is_takeover_due and line.ready.size == 1 {
      promised.add(spare)
    }
  }

  promised
}

// Lines that fail together don't lose their leases together, so the silent ones come first: they
// are probably about to need a spare. Then come those with the fewest spares to choose from. A
// promise is kept first, since an earlier takeover may have spent another line's spare to allow it.
fn by_need(
  bystanders: [Bystander],
  machine_count: Size,
  promised: Set<MachineId>,
) -> List<Bystander> {
  claim is_permutation(result, bystanders)

  var lines_relying_on = List.filled(machine_count, 0)
  for line in bystanders {
    if line.ready is [only] { lines_relying_on[only] += 1 }
  }

  bystanders.sorted_by(line => {
    reliance = if line.ready is [only] { lines_relying_on[only] } else { 0 }
    is_promised = line.ready is [only] and promised.has(only)
    (
      line.due_at is none,
      line.due_at else 0s,
      line.ready.size,
      not is_promised,
      -reliance,
      line.wired_count,
    )
  })
}
