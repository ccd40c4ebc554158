// Chooses the spares for the lines that are down. The other lines are matched too, after them,
// which steers the choice away from the spares that those lines can least do without. That plan is
// made as if no silent server will return, and is then weighed against those that are as good.
part takeover/weighing

import ./cheapest { Cost, Offer }
import ./matching { Assignment, is_allowed, is_best, is_best_start }
import ./protocol { MachineId }

// How badly a line needs a spare, from the most to the least.
pub type Standing =
  | due                           // It's down, and is to be handed over now if a spare is left.
  | waiting(lease_end: Duration)  // It's down, and none of its ready spares is steady yet.
  | stopped                       // The same, but for a handback, so its owner is still heard.
  | silent(lease_end: Duration)   // Its owner has gone silent, but may still have authority.
  | healthy

// It's down, but isn't to be handed over yet.
fn Standing.is_waiting(self) -> Bool { self is :waiting(_) | :stopped }

fn Standing.is_down(self) -> Bool { self is :due or @is_waiting() }

// The end of the lease of a silent owner that has yet to be replaced.
fn Standing.takeover_at(self) -> Duration? {
  if self is :waiting(lease_end) | :silent(lease_end) { lease_end } else { none }
}

pub data Line {
  standing: Standing,
  ready: List<MachineId>,        // the spares that could take it over now
  coming: List<MachineId> = [],  // those that could after a handback, if it needs one
  wired_count: Size,             // how many free spares are wired to it
}

pub data Choice {
  spares: Assignment,        // for the lines that are due, in order
  promised: Set<MachineId>,  // the only spares that the next choice for this failure should keep
}

// An earlier line wins a tie. `promised` is from the last choice for the same failure.
pub fn choose(lines: [Line], machine_count: Size, promised: Set<MachineId> = Set()) -> Choice {
  claim result.spares.size == due_options(lines).size
  claim is_allowed(due_options(lines), result.spares)
  claim is_best(due_options(lines), result.spares, result.spares.size)
  claim is_best_start(due_options(lines) + waiting_options(lines), result.spares)

  stakes = stakes_of(lines, machine_count, promised)
  ranked = by_need(lines, stakes)

  // The waiting lines come straight after those that are due, so the choice is best for them all.
  due = lines.filter(line => line.standing is :due)
  waiting = ranked.filter(line => line.standing.is_waiting())
  due_count = due.size
  down_count = due.size + waiting.size
  queue = due + waiting + ranked.filter(line => not line.standing.is_down())
  options = queue.map(line => line.ready)
  var plan = matching.assign(options, machine_count)

  // Weighing is slow, so it's skipped if there's nothing to gain. And it's only tested, so rule 4
  // rests on the matching: a rival plan has to restore as many.
  if may_gain(queue, stakes, plan[..due_count]) {
    rival = weigh(queue, stakes, plan)
    if matching.is_as_good(options, rival, plan, due_count)
        and matching.is_as_good(options, rival, plan, down_count) {
      plan = rival
    }
  }

  spares = copy plan[..due_count]

  proof matching.same_lines_served(plan, spares, due_count)
  proof matching.best_start_in_any_order(
    due_options(lines),
    waiting_options(ranked),
    waiting_options(lines),
    options,
    plan,
  )

  Choice { spares, promised: promises(queue[due_count..], plan[due_count..]) }
}

// Returns each only spare that the plan leaves to a line whose owner is heard, though a line that's
// ahead of it in the queue is about to be taken over. If no takeover is to follow, it's empty.
fn promises(queue: [Line], plan: [Size?]) -> Set<MachineId> {
  var promised = Set<MachineId>(), is_takeover_to_follow = false
  for at, line in queue {
    spare = plan[at] else continue
    if line.standing.takeover_at() is not none {
      is_takeover_to_follow = true
    } else if is_takeover_to_follow and line.ready.size == 1 {
      promised.add(spare)
    }
  }

  promised
}

// Lines that fail together don't lose their leases together, so the silent ones come first: they
// are probably about to need a spare. Then come those with the fewest spares to choose from. A
// promise is kept first, since an earlier takeover may have spent another line's spare to allow it.
fn by_need(lines: [Line], stakes: [Stake]) -> List<Line> {
  claim is_permutation(result, lines)

  lines.sorted_by(line => {
    takeover_at = line.standing.takeover_at()
    stake = if line.ready is [only] { stakes[only] } else { Stake {} }
    (
      takeover_at is none,
      takeover_at else 0s,
      line.ready.size,
      not stake.is_promised,
      -stake.lines,
      line.wired_count,
    )
  })
}

// How many lines that aren't due have no other spare than this one, and whether it was promised
// to them.
data Stake { lines: Size = 0, is_promised: Bool = false }

fn stakes_of(lines: [Line], machine_count: Size, promised: Set<MachineId>) -> List<Stake> {
  var stakes = List.filled(machine_count, Stake {})
  for line in lines {
    if line.standing is not :due and line.ready is [only] {
      stakes[only] = Stake { lines: stakes[only].lines + 1, is_promised: promised.has(only) }
    }
  }

  stakes
}

// The rest of this file defines the terms that the claims use.

pub spec fn due_options(lines: [Line]) -> [List<MachineId>] {
  lines.filter(line => line.standing is :due).map(line => line.ready)
}

pub spec fn waiting_options(lines: [Line]) -> [List<MachineId>] {
  lines.filter(line => line.standing is :waiting(_) | :stopped).map(line => line.ready)
}
