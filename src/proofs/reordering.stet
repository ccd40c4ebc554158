// Why the order in which lines are listed makes no difference to how many can be served.
part of matching

// An assignment that's best for the `first` lines and the `ranked` ones after them begins with a
// best start, in whatever order those later lines are `listed`.
pub proof fn best_start_in_any_order(
  first: [List<Size>],
  ranked: [List<Size>],
  listed: [List<Size>],
  options: [List<Size>],
  assignment: [Size?],
) {
  require is_permutation(ranked, listed)
  require first.size + ranked.size <= options.size, assignment.size == options.size
  require options[..first.size + ranked.size] == first + ranked
  require is_allowed(options, assignment), is_best(options, assignment, first.size + ranked.size)
  claim is_best_start(first + listed, assignment[..first.size])

  count = first.size + ranked.size
  ours = reordered(first, ranked, listed, assignment[..count])
  same_lines_served(assignment, assignment[..count], count)
  reordering_serves_as_many(first, ranked, listed, assignment[..count])
  prove ours == assignment[..first.size] + ours[first.size..]
  prove every rival: Assignment {
    if is_allowed(first + listed, rival) { served(rival, count) <= served(ours, count) }
  } by {
    reordering_serves_as_many(first, listed, ranked, rival)
  }
}

// Where the list has that item, with `earlier` others like it before.
spec fn position_of(lines: [List<Size>], item: List<Size>, earlier: Int) -> Int {
  claim if 0 <= earlier < lines.count_of(item) {
    0 <= result < lines.size and lines[result] == item and lines[..result].count_of(item) == earlier
  }

  if lines.is_empty() { return 0 }
  before = lines[..lines.size - 1]
  if earlier < before.count_of(item) { position_of(before, item, earlier) } else { before.size }
}

// Where `from` has the line that `to` has here. Lines that are alike keep their order.
spec fn source(from: [List<Size>], to: [List<Size>], line: Int) -> Int {
  if 0 <= line < to.size { position_of(from, to[line], to[..line].count_of(to[line])) } else { 0 }
}

proof fn counts_grow(lines: [List<Size>], at: Int, until: Int) {
  require 0 <= at < until <= lines.size
  claim lines[..at].count_of(lines[at]) < lines[..until].count_of(lines[at])

  if until > at + 1 { counts_grow(lines, at, until - 1) }
}

proof fn source_is_undone(from: [List<Size>], to: [List<Size>], line: Int) {
  require is_permutation(from, to), 0 <= line < to.size
  claim 0 <= source(from, to, line) < from.size and from[source(from, to, line)] == to[line]
  claim source(to, from, source(from, to, line)) == line

  counts_grow(to, line, to.size)
  back = source(to, from, source(from, to, line))

  // Any other line that's alike has a different number of them before it.
  if back < line { counts_grow(to, back, line) }
  if back > line { counts_grow(to, line, back) }  // The same, the other way around.
}

// The same for a whole list of lines, of which the `fixed` first ones stay where they are.
spec fn origin(fixed: Int, from: [List<Size>], to: [List<Size>], line: Int) -> Int {
  opaque

  if line < fixed { line } else { fixed + source(from, to, line - fixed) }
}

proof fn origin_is_undone(first: [List<Size>], from: [List<Size>], to: [List<Size>], line: Int) {
  require is_permutation(from, to), 0 <= line < first.size + to.size
  claim 0 <= origin(first.size, from, to, line) < first.size + from.size
  claim (first + from)[origin(first.size, from, to, line)] == (first + to)[line]
  claim origin(first.size, to, from, origin(first.size, from, to, line)) == line
  claim if line < first.size { origin(first.size, from, to, line) == line }

  if line >= first.size { source_is_undone(from, to, line - first.size) }
}

// Gives each line of `first + to` the spare that it had in `first + from`.
spec fn reordered(
  first: [List<Size>],
  from: [List<Size>],
  to: [List<Size>],
  assignment: [Size?],
) -> [Size?] {
  range_list(0, first.size + to.size)
    .map(line => assignment.get(origin(first.size, from, to, line)) else none)
}

proof fn reordering_serves_as_many(
  first: [List<Size>],
  from: [List<Size>],
  to: [List<Size>],
  assignment: [Size?],
) {
  require is_permutation(from, to), is_allowed(first + from, assignment)
  claim is_allowed(first + to, reordered(first, from, to, assignment))
  claim served(assignment, first.size + from.size)
    <= served(reordered(first, from, to, assignment), first.size + to.size)
  claim if first.size <= assignment.size {
    reordered(first, from, to, assignment)[..first.size] == assignment[..first.size]
  }

  count = first.size + to.size
  moved = reordered(first, from, to, assignment)
  prove every line in 0..count {
    0 <= origin(first.size, from, to, line) < count
      and (first + from)[origin(first.size, from, to, line)] == (first + to)[line]
      and origin(first.size, to, from, origin(first.size, from, to, line)) == line
      and if line < first.size { origin(first.size, from, to, line) == line }
  } by {
    origin_is_undone(first, from, to, line)
  }

  prove every line in 0..count {
    0 <= origin(first.size, to, from, line) < count
      and origin(first.size, from, to, origin(first.size, to, from, line)) == line
  } by {
    origin_is_undone(first, to, from, line)
  }

  before = range_list(0, count).filter(line => is_served(assignment, line))
  after = range_list(0, count).filter(line => is_served(moved, line))
  prove before.all_distinct(line => line)
  prove every line in 0..count {
    if is_served(moved, line) { after.has(line) }
  }

  pigeonhole(before, line => origin(first.size, to, from, line), after)
}
