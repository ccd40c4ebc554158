// Chooses the spares for the lines that are down. The other lines are matched too, after them,
// which steers the choice away from the spares that those lines can least do without.
import ./matching { Assignment, is_allowed, is_best, served }
import ./protocol { MachineId }

// A line whose owner may still have authority.
pub data Bystander {
  ready: List<MachineId>,          // the spares that could take it over now
  wired_count: Size,               // how many free spares are wired to it
  silent_since: Duration? = none,  // when its owner was last heard, if that's too long ago
}

// `down` lists the ready spares of each line that's down. An earlier line wins a tie.
pub fn choose(down: [List<MachineId>], bystanders: [Bystander], machine_count: Size) -> Assignment {
  claim result.size == down.size and is_allowed(down, result)
  claim is_best(down, result, down.size)

  options = down + by_need(bystanders, machine_count).map(line => line.ready)
  assignment = matching.assign(options, machine_count)
  chosen = copy assignment[..down.size]

  proof matching.same_lines_served(assignment, chosen, down.size)

  chosen
}

// Lines that fail together don't lose their leases together, so the silent ones come first: they
// are probably about to need a spare. Then come those with the fewest spares to choose from.
fn by_need(bystanders: [Bystander], machine_count: Size) -> List<Bystander> {
  var lines_relying_on = List.filled(machine_count, 0)
  for line in bystanders {
    if line.ready is [only] { lines_relying_on[only] += 1 }
  }

  bystanders.sorted_by(line => {
    reliance = if line.ready is [only] { lines_relying_on[only] } else { 0 }
    (
      line.silent_since is none,
      line.silent_since else 0s,
      line.ready.size,
      -reliance,
      line.wired_count,
    )
  })
}
