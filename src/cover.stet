// Decides which lines each spare should shadow. First it covers as many lines as it can, and then
// it fills the slots that are left with extra shadows.
//
// Covering a line may take a chain of moves: it needs a slot that a second line holds, which could
// move to a slot that a third holds, and so on. A round makes only the last move of a chain. Once
// that shadow is ready, the slot before it holds an extra one, which the next round can give away.
// So no line loses its only ready spare.
import ./protocol { LineId, MachineId }

pub data Line {
  options: List<MachineId> = [],  // the spares that may be asked to shadow it
  ready: List<MachineId> = [],
  joining: List<MachineId> = [],  // those that were asked, and haven't caught up yet
}

fn Line.shadow_count(self) -> Int { @ready.size + @joining.size }

fn Line.candidates(self) -> List<MachineId> {
  @options.filter(spare => not @ready.has(spare) and not @joining.has(spare))
}

// The spare begins to shadow a line, and may drop another to make room.
pub data Move { spare: MachineId, line: LineId, instead_of: LineId? = none }

pub spec fn is_an_option(lines: [Line], move: Move) -> Bool {
  move.line < lines.size and lines[move.line].options.has(move.spare)
}

// Returns one round of moves. `room` has each machine's free slots.
pub fn plan(take lines: List<Line>, take room: List<Size>) -> List<Move> {
  claim every move in result { is_an_option(old lines, move) }

  var planner = Planner.new(lines, room)
  for line in 0..planner.lines.size {
    if planner.lines[line].shadow_count() == 0 { planner.cover(line) }
  }

  planner.add_extras()
  planner.moves
}

type Planner {
  lines: List<Line>,
  room: List<Size>,
  ready_on: List<List<LineId>>,  // for each spare, the lines that it's ready for
  is_searched: List<Bool>,       // the spares that a chain has gone through in this round
  moves: List<Move> = [],
  given: ProofOnly<List<Line>>,  // the lines as they were before any move
}
  claim every move in @moves { is_an_option(@given, move) }
  claim @lines.size == @given.size and every id, line in @lines {
    every spare in line.options { @given[id].options.has(spare) }
  }

  claim every method { @given == old @given }

fn Planner.new(take lines: List<Line>, take room: List<Size>) -> Planner {
  claim result.given == old lines

  var ready_on = List.filled(room.size, List<LineId>())
  for id, line in lines {
    for spare in line.ready { ready_on[spare].push(id) }
  }

  Planner {
    given: proof_only(lines),
    lines,
    is_searched: List.filled(room.size, false),
    room,
    ready_on,
  }
}

// Looks for the shortest chain that would cover the line, and makes its last move.
fn Planner.cover(edit self, uncovered: LineId) {
  var could_move = Deque<LineId>()
  could_move.push_back(uncovered)
  while could_move.pop_front() is some(line) {
    if not @lines[line].joining.is_empty() { return }  // A chain is under way.
    if (@into_free_slot(line) else @into_extra_slot(line)) is some(move) { return @make(move) }

    for spare in @lines[line].candidates() {
      if replace(edit @is_searched[spare], true) { continue }
      for holder in @ready_on[spare] { could_move.push_back(holder) }
    }
  }
}

// Gives lines their second shadows before any gets its third, and so on.
fn Planner.add_extras(edit self) {
  most_options = @lines.map(line => line.options.size).max() else return
  for count in 1..most_options {
    for line in 0..@lines.size {
      if @lines[line].shadow_count() == count and @into_free_slot(line) is some(move) {
        @make(move)
      }
    }
  }
}

// Lines that are spread over many spares can more often be restored together.
fn Planner.into_free_slot(self, line: LineId) -> Move? {
  spare = try @lines[line].candidates().max_by(spare => @room[spare])
  if @room[spare] > 0 { Move { spare, line } } else { none }
}

// Takes the slot of a line that has another ready spare.
fn Planner.into_extra_slot(self, line: LineId) -> Move? {
  for spare in @lines[line].candidates() {
    holder = @ready_on[spare].max_by(holder => @lines[holder].ready.size) else continue
    if @lines[holder].ready.size > 1 { return Move { spare, line, instead_of: holder } }
  }

  none
}

fn Planner.make(edit self, move: Move) {
  proved require is_an_option(@lines, move)

  if move.instead_of is some(dropped) {
    // The caller may put this move off, so no other in the round may seat the line there again.
    @lines[dropped].options.retain(spare => spare != move.spare)
    @lines[dropped].ready.retain(spare => spare != move.spare)
    @ready_on[move.spare].retain(line => line != dropped)
  } else {
    @room[move.spare] -= 1
  }

  @lines[move.line].joining.push(move.spare)
  @moves.push(move)
}
