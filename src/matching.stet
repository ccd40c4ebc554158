// Pairs lines with spares, so that no spare gets two lines. Lines are served in order: an earlier
// line may be moved to another of its spares to make room for a later one, but is never left out
// for it.
part proofs/matching, proofs/reordering

// For each line, the spare that it gets, if any.
pub type Assignment = List<Size?>

// Each line gets one of its own spares or none, and no two lines get the same one. Lines past the
// assignment's end get none.
pub spec fn is_allowed(options: [List<Size>], assignment: [Size?]) -> Bool {
  assignment.size <= options.size and every line, choice in assignment {
    if choice is some(spare) {
      options[line].has(spare)
        and every other in 0..assignment.size { other == line or assignment[other] != choice }
    }
  }
}

// How many of the first `count` lines get a spare.
pub spec fn served(assignment: [Size?], count: Int) -> Int {
  range_list(0, count).count(line => is_served(assignment, line))
}

pub spec fn is_served(assignment: [Size?], line: Int) -> Bool {
  0 <= line < assignment.size and assignment[line] is not none
}

// No allowed assignment serves more of the first `count` lines.
pub spec fn is_best(options: [List<Size>], assignment: [Size?], count: Int) -> Bool {
  every rival: Assignment {
    if is_allowed(options, rival) { served(rival, count) <= served(assignment, count) }
  }
}

// `chosen` is for the first lines. Together with the most later lines that the spares left over
// could serve, it serves as many as any assignment of all the lines does.
pub spec fn is_best_start(options: [List<Size>], chosen: [Size?]) -> Bool {
  every rival: Assignment {
    if is_allowed(options, rival) {
      any rest: Assignment {
        is_allowed(options, chosen + rest)
          and served(rival, options.size) <= served(chosen + rest, options.size)
      }
    }
  }
}

// `options` lists the spares that each line could use.
pub fn assign(options: [List<Size>], spare_count: Size) -> Assignment {
  require every spares in options {
    every spare in spares { spare < spare_count }
  }

  claim result.size == options.size and is_allowed(options, result)
  claim every count in 0..=options.size { is_best(options, result, count) }

  var pairs = Pairs {
    spare_of: List.filled(options.size, none),
    line_of: List.filled(spare_count, none),
  }

  // A search that fails has visited only spares that can never be freed, so later ones skip them.
  var is_stuck = List.filled(spare_count, false)
  for line in 0..options.size {
    invariant is_exhausted(options, pairs, is_stuck, line)
    invariant every count in 0..=line { is_best(options, pairs.spare_of, count) }

    var is_visited = copy is_stuck
    if not pairs.place(options, line, edit is_visited) { is_stuck = is_visited }

    // The earlier lines are served just as before, so only the newest count needs an argument.
    proof exhausted_is_best(options, pairs, is_stuck, line + 1)
  }

  pairs.spare_of
}

// True if the rival is allowed, and serves as many of the first `count` lines as `best` does.
pub fn is_as_good(options: [List<Size>], rival: [Size?], best: [Size?], count: Size) -> Bool {
  claim if result {
    rival.size == options.size
      and is_allowed(options, rival)
      and served(rival, count) >= served(best, count)
  }

  if rival.size != options.size { return false }
  var line_of = Map<Size, Size>(), lead = 0
  for line, choice in rival {
    invariant every earlier in 0..line {
      if rival[earlier] is some(spare) {
        options[earlier].has(spare) and line_of.get(spare) == earlier
      }
    }

    if choice is some(spare) {
      if line_of.has(spare) or not options[line].has(spare) { return false }
      line_of[spare] = line
    }
  }

  for line in 0..count {
    if rival[line] is not none { lead += 1 }
    if best[line] is not none { lead -= 1 }
  }

  lead >= 0
}

data Pairs { spare_of: Assignment, line_of: List<Size?> }

// Finds `line` a spare, moving other lines along an augmenting path if it has to. If there's no
// such path, it changes no pair and returns false.
fn Pairs.place(edit self, options: [List<Size>], line: Size, edit is_visited: List<Bool>) -> Bool {
  proved require is_consistent(options, self) and is_visited.size == @line_of.size
  proved require line < options.size and @spare_of[line] is none
  claim is_consistent(options, self)
  claim @line_of.size == old @line_of.size and is_visited.size == @line_of.size
  claim every spare, was_visited in old is_visited {
    if was_visited {
      is_visited[spare] and @line_of[spare] == (old @line_of)[spare]
    }
  }

  claim every other in 0..options.size {
    is_served(@spare_of, other)
      == if other == line { result } else { is_served(old @spare_of, other) }
  }

  claim if not result {
    self == old self
      and all_marked(options[line], is_visited)
      and leads_nowhere(options, self, old is_visited, is_visited)
  }

  for spare in options[line] {
    invariant self == old self and is_visited.size == @line_of.size

    if is_visited[spare] { continue }
    is_visited[spare] = true
    holder = @line_of[spare]
    @line_of[spare] = line
    @spare_of[line] = spare
    displaced = holder else return true
    @spare_of[displaced] = none
    if @place(options, displaced, edit is_visited) { return true }

    @spare_of[line] = none
    @spare_of[displaced] = spare
    @line_of[spare] = displaced
  }

  false
}
