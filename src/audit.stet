// Watches what the machines do to the lines, as the factory floor would see it, and says when a
// rule is broken. It knows nothing of terms, tickets or leases, so it doesn't share the nodes'
// mistakes.
import ./factory { Factory }
import ./protocol { LineId, MachineId, State }

pub type Breach =
  | lost_state(MachineId, LineId)    // It went on from a state that lacks something acknowledged.
  | two_owners(MachineId, LineId)    // It ran a line that another machine was entitled to run.
  | two_lines(MachineId, LineId)     // It ran this line as well as another.
  | dropped_step(MachineId, LineId)  // It took the line back, but not from the last step taken.

pub type History {
  pub readonly runner: MachineId,  // the last machine to take the line on
  pub readonly acknowledged: State = State {},
  pub readonly latest: State = State {},  // where the runner has got to
  parents: Map<State, State> = Map(),     // where each unacknowledged step came from
}

fn History.has_all_acknowledged(self, state: State) -> Bool {
  var ancestor = state
  while ancestor.steps > @acknowledged.steps { ancestor = @parents.get(ancestor) else return false }
  ancestor == @acknowledged
}

pub type Audit { pub readonly lines: List<History>, line_of: Map<MachineId, LineId> = Map() }

pub fn Audit.new(factory: Factory) -> Audit {
  Audit { lines: factory.lines.map(line => History { runner: line.server }) }
}

// `entitled` lists the machines that believed, at that instant, that they could run some line.
pub fn Audit.start(
  edit self,
  machine: MachineId,
  line: LineId,
  state: State,
  entitled: [(MachineId, LineId)],
  is_handback: Bool = false,
) -> Breach? {
  taken = replace(edit @lines[line].latest, state)
  @lines[line].runner = machine
  @line_of[machine] = line
  for (other, other_line) in entitled {
    if other != machine and other_line == line { return :two_owners(machine, line) }
    if other == machine and other_line != line { return :two_lines(machine, line) }
  }

  if is_handback and state != taken { return :dropped_step(machine, line) }
  @check(machine, line, state)
}

pub fn Audit.step(edit self, machine: MachineId, line: LineId, from: State, to: State) -> Breach? {
  @lines[line].parents[to] = from
  if @lines[line].runner == machine { @lines[line].latest = to }
  @check(machine, line, to)
}

pub fn Audit.acknowledge(edit self, machine: MachineId, line: LineId, state: State) -> Breach? {
  if @check(machine, line, state) is some(breach) { return breach }

  edit history = @lines[line]
  history.acknowledged = state
  history.parents.retain((step, _) => step.steps > state.steps)
  none
}

fn Audit.check(self, machine: MachineId, line: LineId, state: State) -> Breach? {
  if @lines[line].runner != machine { return :two_owners(machine, line) }
  if @line_of.get(machine) != line { return :two_lines(machine, line) }
  if not @lines[line].has_all_acknowledged(state) { return :lost_state(machine, line) }
  none
}
