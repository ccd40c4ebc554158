// Decides which lines each spare should shadow. First it covers as many lines as it can, and then
// it fills the slots that are left with extra shadows.
//
// Covering a line may take a chain of moves: it needs a slot that a second line holds, which could
// move to a slot that a third holds, and so on. A round makes only the last move of a chain. Once
// that shadow is ready, the slot before it holds an extra one, which the next round can give away.
// So no line loses its only ready spare.
//
// A spare that was up, and yet stalled for a line, is in *doubt*: the line may be unable to reach
// it. It's asked again, but only with what the other moves leave, and nothing waits for its answer.
import ./protocol { LineId, MachineId }

pub data Line {
  options: List<MachineId> = [],  // the spares that may be asked to shadow it
  ready: List<MachineId> = [],
  joining: List<MachineId> = [],  // those that were asked, and haven't caught up yet

  // The spares that are in doubt, and when each last stalled.
  stalled_at: Map<MachineId, Duration> = Map(),
}

fn Line.shadow_count(self) -> Int { @ready.size + @joining.size }

fn Line.is_expecting(self) -> Bool { @joining.any(spare => not @stalled_at.has(spare)) }

fn Line.candidates(self) -> List<MachineId> {
  @options.filter(spare => not @ready.has(spare) and not @joining.has(spare))
}

// The spare begins to shadow a line, and may drop another to make room.
pub data Move { spare: MachineId, line: LineId, instead_of: LineId? = none }

pub spec fn is_an_option(lines: [Line], move: Move) -> Bool {
  move.line < lines.size and lines[move.line].options.has(move.spare)
}

// Returns one round of moves. `room` has each machine's free slots.
pub fn plan(take lines: List<Line>, take room: List<Size>) -> List<Move> {
  claim every move in result { is_an_option(old lines, move) }

  var planner = Planner.new(lines, room)
  for line in planner.uncovered() { planner.cover([line]) }
  while planner.retries.pop(is_older) is some(retry) { planner.retry(retry) }
  planner.add_extras()
  planner.moves
}

// A spare that's in doubt, for a line that needs one or could move aside.
data Retry { stalled_at: Duration, line: LineId, spare: MachineId }

// Taking turns in this order, no retry can be crowded out by others that keep failing.
fn is_older(a: Retry, b: Retry) -> Bool { a.stalled_at < b.stalled_at }

type Planner {
  lines: List<Line>,
  room: List<Size>,
  ready_on: List<List<LineId>>,  // for each spare, the lines that it's ready for
  is_searched: List<Bool>,       // the spares that a chain has gone through in this round
  retries: Heap<Retry> = Heap(),
  moves: List<Move> = [],
  given: ProofOnly<List<Line>>,  // the lines as they were before any move
}
  claim every move in @moves { is_an_option(@given, move) }
  claim @lines.size == @given.size and every id, line in @lines {
    every spare in line.options { @given[id].options.has(spare) }
  }

  claim every method { @given == old @given }

fn Planner.new(take lines: List<Line>, take room: List<Size>) -> Planner {
  claim result.given == old lines

  var ready_on = List.filled(room.size, List<LineId>())
  for id, line in lines {
    for spare in line.ready { ready_on[spare].push(id) }
  }

  Planner {
    given: proof_only(lines),
    lines,
    is_searched: List.filled(room.size, false),
    room,
    ready_on,
  }
}

// The lines with no ready spare. One that many have stalled for would probably waste a slot, so it
// comes last.
fn Planner.uncovered(self) -> List<LineId> {
  List
    .filled_by(@lines.size, line => LineId(line))
    .filter(line => @lines[line].ready.is_empty())
    .sorted_by(line => @lines[line].stalled_at.size)
}

// Looks for the shortest chain that would give one of the lines a new spare, and makes its last
// move. The spares in doubt that it passes over are left in `retries`.
fn Planner.cover(edit self, in_need: [LineId]) {
  var could_move = Deque<LineId>()
  for line in in_need { could_move.push_back(line) }
  while could_move.pop_front() is some(line) {
    if @lines[line].is_expecting() { return }  // A chain is under way.
    candidates = @lines[line].candidates()
    trusted = candidates.filter(spare => not @lines[line].stalled_at.has(spare))
    if @into_slot(line, trusted) is some(move) { return @make(move) }

    for spare in candidates {
      if @lines[line].stalled_at.get(spare) is some(stalled_at) {
        @retries.push(Retry { stalled_at, line, spare }, is_older)
      } else if not replace(edit @is_searched[spare], true) {
        for holder in @ready_on[spare] { could_move.push_back(holder) }
      }
    }
  }
}

// Asks the spare again, or else looks for a chain that would make room on it.
fn Planner.retry(edit self, retry: Retry) {
  spares = @lines[retry.line].candidates().filter(spare => spare == retry.spare)
  if @into_slot(retry.line, spares) is some(move) { return @make(move) }
  if not replace(edit @is_searched[retry.spare], true) { @cover(@ready_on[retry.spare]) }
}

// Gives lines their second shadows before any gets its third, and so on.
fn Planner.add_extras(edit self) {
  most_options = @lines.map(line => line.options.size).max() else return
  for count in 1..most_options {
    for line in 0..@lines.size {
      if @lines[line].shadow_count() != count { continue }
      if @into_free_slot(line, @lines[line].candidates()) is some(move) { @make(move) }
    }
  }
}

fn Planner.into_slot(self, line: LineId, spares: [MachineId]) -> Move? {
  @into_free_slot(line, spares) else @into_extra_slot(line, spares)
}

// Lines that are spread over many spares can more often be restored together.
fn Planner.into_free_slot(self, line: LineId, spares: [MachineId]) -> Move? {
  spare = try spares.max_by(spare => @room[spare])
  if @room[spare] > 0 { Move { spare, line } } else { none }
}

// Takes the slot of a line that has another ready spare.
fn Planner.into_extra_slot(self, line: LineId, spares: [MachineId]) -> Move? {
  for spare in spares {
    holder = @ready_on[spare].max_by(holder => @lines[holder].ready.size) else continue
    if @lines[holder].ready.size > 1 { return Move { spare, line, instead_of: holder } }
  }

  none
}

fn Planner.make(edit self, move: Move) {
  proved require is_an_option(@lines, move)

  if move.instead_of is some(dropped) {
    // The caller may put this move off, so no other in the round may seat the line there again.
    @lines[dropped].options.retain(spare => spare != move.spare)
    @lines[dropped].ready.retain(spare => spare != move.spare)
    @ready_on[move.spare].retain(line => line != dropped)
  } else {
    @room[move.spare] -= 1
  }

  @lines[move.line].joining.push(move.spare)
  @moves.push(move)
}
