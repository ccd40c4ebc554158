// The factories that the tests of whole runs share.
import ../scenario { Scenario }

pub const lone_press = """
  line press server p1
  spare north slots 1 wired press
  """

pub const shared_north = """
  line press server p1
  line weld server w1
  spare north slots 2 wired press weld
  """

// Weld has only north.
pub const north_and_south = """
  line press server p1
  line weld server w1
  spare north slots 2 wired press weld
  spare south slots 1 wired press
  """

// Weld has only north, and the other two lines have both spares.
pub const three_lines = """
  line press server p1
  line weld server w1
  line paint server t1
  spare north slots 3 wired press weld paint
  spare south slots 2 wired press paint
  """

pub fn plan_for(factory: Str, rest: Str = "") -> Scenario { scenario.parse("{factory}\n{rest}") }
