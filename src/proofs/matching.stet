// Why a matching with no augmenting path is a largest one, after Kőnig's theorem.
part of matching

// The two lists describe the same pairs, and each is one of the options.
spec fn is_consistent(options: [List<Size>], pairs: Pairs) -> Bool {
  pairs.spare_of.size == options.size
    and (every spares in options {
      every spare in spares { spare < pairs.line_of.size }
    })
    and (every line, choice in pairs.spare_of {
      if choice is some(spare) {
        spare < pairs.line_of.size and options[line].has(spare) and pairs.line_of[spare] == line
      }
    })
    and (every spare, holder in pairs.line_of {
      if holder is some(line) { line < options.size and pairs.spare_of[line] == spare }
    })
}

spec fn all_marked(spares: [Size], is_marked: [Bool]) -> Bool {
  every spare in spares { spare < is_marked.size and is_marked[spare] }
}

// The spare is taken, by a line that could only move to a marked one.
spec fn is_dead_end(options: [List<Size>], pairs: Pairs, is_marked: [Bool], spare: Int) -> Bool {
  pairs.line_of.get(spare) is some(some(line))
    and line < options.size
    and all_marked(options[line], is_marked)
}

// Every spare that a search has newly visited is a dead end.
spec fn leads_nowhere(options: [List<Size>], pairs: Pairs, before: [Bool], after: [Bool]) -> Bool {
  before.size == after.size and every spare in 0..after.size {
    if after[spare] and not before[spare] { is_dead_end(options, pairs, after, spare) }
  }
}

// Only the first `count` lines are served, and those left out have only dead ends to choose from.
spec fn is_exhausted(options: [List<Size>], pairs: Pairs, is_stuck: [Bool], count: Int) -> Bool {
  (every spare in 0..is_stuck.size {
    if is_stuck[spare] { is_dead_end(options, pairs, is_stuck, spare) }
  })
    and every line in 0..options.size {
      if is_served(pairs.spare_of, line) {
        line < count
      } else {
        line >= count or all_marked(options[line], is_stuck)
      }
    }
}

pub proof fn same_lines_served(a: [Size?], b: [Size?], count: Int) {
  require every line in 0..count { is_served(a, line) == is_served(b, line) }
  claim served(a, count) == served(b, count)
}

proof fn exhausted_is_best(options: [List<Size>], pairs: Pairs, is_stuck: [Bool], count: Int) {
  require is_consistent(options, pairs), is_stuck.size == pairs.line_of.size
  require 0 <= count <= options.size, is_exhausted(options, pairs, is_stuck, count)
  claim is_best(options, pairs.spare_of, count)

  prove every rival: Assignment {
    if is_allowed(options, rival) { served(rival, count) <= served(pairs.spare_of, count) }
  } by {
    no_rival_serves_more(options, pairs, is_stuck, count, rival)
  }
}

// A line of ours to set against one that the rival serves. If the rival gives it a stuck spare,
// that's the line that we give the same spare. Otherwise we serve the line itself.
spec fn counterpart(pairs: Pairs, is_stuck: [Bool], rival: [Size?], line: Int) -> Int {
  opaque

  some(some(spare)) = rival.get(line) else return line
  some(some(holder)) = pairs.line_of.get(spare) else return line
  if is_stuck.get(spare) == true { holder } else { line }
}

// Each line that the rival serves has a different counterpart among those that we serve.
proof fn no_rival_serves_more(
  options: [List<Size>],
  pairs: Pairs,
  is_stuck: [Bool],
  count: Int,
  rival: [Size?],
) {
  require is_consistent(options, pairs), is_stuck.size == pairs.line_of.size
  require 0 <= count <= options.size, is_exhausted(options, pairs, is_stuck, count)
  require is_allowed(options, rival)
  claim served(rival, count) <= served(pairs.spare_of, count)

  theirs = range_list(0, count).filter(line => is_served(rival, line))
  ours = range_list(0, count).filter(line => is_served(pairs.spare_of, line))
  prove every line in 0..count {
    if is_served(rival, line) {
      0 <= counterpart(pairs, is_stuck, rival, line) < count
        and is_served(pairs.spare_of, counterpart(pairs, is_stuck, rival, line))
    }
  }

  prove every a in 0..count {
    every b in 0..count {
      if a != b and is_served(rival, a) and is_served(rival, b) {
        counterpart(pairs, is_stuck, rival, a) != counterpart(pairs, is_stuck, rival, b)
      }
    }
  }

  prove theirs.all_distinct(line => line)
  prove every line in 0..count {
    if is_served(pairs.spare_of, line) { ours.has(line) }
  }

  pigeonhole(theirs, line => counterpart(pairs, is_stuck, rival, line), ours)
}
