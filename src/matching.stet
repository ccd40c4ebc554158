// Pairs lines with spares, so that no spare gets two lines. Lines are served in order: an earlier
// line may be moved to another of its spares to make room for a later one, but is never left out
// for it.

// For each line, the spare that it gets, if any.
pub type Assignment = List<Size?>

// `options` lists the spares that each line could use.
pub fn assign(options: [List<Size>], spare_count: Size) -> Assignment {
  require every spares in options {
    every spare in spares { spare < spare_count }
  }

  var pairs = Pairs {
    spare_of: List.filled(options.size, none),
    line_of: List.filled(spare_count, none),
  }

  // A search that fails has visited only spares that can never be freed, so later ones skip them.
  var is_stuck = List.filled(spare_count, false)
  for line in 0..options.size {
    var is_visited = copy is_stuck
    if not pairs.place(options, line, edit is_visited) { is_stuck = is_visited }
  }

  pairs.spare_of
}

data Pairs { spare_of: Assignment, line_of: List<Size?> }

// Finds `line` a spare, moving other lines along an augmenting path if it has to. If there's no
// such path, it changes no pair and returns false.
fn Pairs.place(edit self, options: [List<Size>], line: Size, edit is_visited: List<Bool>) -> Bool {
  for spare in options[line] {
    if is_visited[spare] { continue }
    is_visited[spare] = true
    holder = @line_of[spare]
    @line_of[spare] = line
    @spare_of[line] = spare
    displaced = holder else return true
    @spare_of[displaced] = none
    if @place(options, displaced, edit is_visited) { return true }

    @spare_of[line] = none
    @spare_of[displaced] = spare
    @line_of[spare] = displaced
  }

  false
}
