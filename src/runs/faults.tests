// The faults that the tests inflict, each with its repair.
import ../protocol { MachineId, Node }
import ../scenario { Action, Event }

pub type Fault = crash(Node) | isolation(Node) | cut(Node, Node) | total_loss

pub fn Fault.onset(self) -> Action {
  match self {
    :crash(node) => :crash(node)
    :isolation(node) => :network(:isolate(node))
    :cut(a, b) => :network(:cut(a, b))
    :total_loss => :network(:loss(100))
  }
}

pub fn Fault.repair(self) -> Action {
  match self {
    :crash(node) => :restart(node)
    :isolation(node) => :network(:reconnect(node))
    :cut(a, b) => :network(:mend(a, b))
    :total_loss => :network(:loss(5))
  }
}

// It's never repaired.
pub fn Fault.from(self, at: Duration) -> Event { Event { at, action: @onset() } }

pub fn Fault.between(self, begins_at: Duration, ends_at: Duration) -> List<Event> {
  [@from(begins_at), Event { at: ends_at, action: @repair() }]
}

// The ways that the coordinator can stop hearing one machine.
pub type Failure = crash | isolation | cut_from_coordinator

pub fn Failure.of(self, machine: MachineId) -> Fault {
  match self {
    :crash => :crash(:machine(machine))
    :isolation => :isolation(:machine(machine))
    :cut_from_coordinator => :cut(:machine(machine), :coordinator)
  }
}

pub fn cut_link(a: MachineId, b: MachineId) -> Fault { :cut(:machine(a), :machine(b)) }

// The ways that it can stop hearing every spare at once, in a factory of four lines and four
// spares.
pub type Outage = coordinator_down | coordinator_isolated | spares_isolated | total_loss

pub fn Outage.between(self, begins_at: Duration, ends_at: Duration) -> List<Event> {
  faults: List<Fault> = match self {
    :coordinator_down => [:crash(:coordinator)]
    :coordinator_isolated => [:isolation(:coordinator)]
    :spares_isolated => List.filled_by(4, spare => :isolation(:machine(4 + spare)))
    :total_loss => [:total_loss]
  }

  faults.flat_map(fault => fault.between(begins_at, ends_at))
}
