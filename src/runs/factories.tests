// The factories that the tests share.
import ../factory { Factory }
import ../protocol { LineId, MachineId }
import ../scenario { Scenario }

pub const lone_press = """
  line press server p1
  spare north slots 1 wired press
  """

// A test adds its own spares to this one.
pub const press_and_weld = """
  line press server p1
  line weld server w1
  """

pub const shared_north = """
  line press server p1
  line weld server w1
  spare north slots 2 wired press weld
  """

// Weld has only north.
pub const north_and_south = """
  line press server p1
  line weld server w1
  spare north slots 2 wired press weld
  spare south slots 1 wired press
  """

// Weld has only north, and the other two lines have both spares.
pub const three_lines = """
  line press server p1
  line weld server w1
  line paint server t1
  spare north slots 3 wired press weld paint
  spare south slots 2 wired press paint
  """

pub const press: LineId = 0
pub const weld: LineId = 1
pub const paint: LineId = 2

// The machines of a factory that has press and weld and no other line, and declares north first.
pub const p1: MachineId = 0
pub const w1: MachineId = 1
pub const north: MachineId = 2
pub const south: MachineId = 3

pub fn plan_for(factory: Str, rest: Str = "") -> Scenario { scenario.parse("{factory}\n{rest}") }

// Line N's server is machine N, and the spares follow. Each is given as its slots and its lines.
pub fn numbered_factory(line_count: Size, spares: [(Size, List<LineId>)]) -> Factory {
  var factory = Factory.new()
  for line in 0..line_count { factory.add_line("line{line}", "server{line}") }
  for id, (slots, wired) in spares { factory.add_spare("spare{id}", slots, wired) }
  factory
}

// The lines whose places are true.
pub fn lines_in(wires: [Bool]) -> List<LineId> {
  List.filled_by(wires.size, line => Size(line)).filter(line => wires[line])
}

type Slots = Size where 1 <= it <= 3
pub data SparePlan { slots: Slots, wires: [Bool; 4] }

// Four lines, whose servers are machines 0 to 3, and then the spares.
pub fn scenario_of(spares: [SparePlan]) -> Scenario {
  Scenario {
    factory: numbered_factory(4, spares.map(spare => (Size(spare.slots), lines_in(spare.wires)))),
  }
}
