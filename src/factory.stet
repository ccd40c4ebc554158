// The lines, the machines and the wires between them, none of which change during a run.
import ./protocol { LineId, MachineId, Node }

pub data Line { name: Text, server: MachineId }

// `slots` is how many lines the machine can follow. A server has one, and is wired to its own line.
pub data Hardware { name: Text, slots: Size, wired: List<LineId> }

pub type Factory { pub readonly lines: List<Line> = [], pub readonly machines: List<Hardware> = [] }
  claim every id, line in @lines {
    line.server < @machines.size and @machines[line.server].wired == [id]
  }

pub fn Factory.new() -> Factory { Factory {} }

pub fn Factory.add_line(edit self, name: Str, server_name: Str) {
  @machines.push(Hardware { name: server_name, slots: 1, wired: [@lines.size] })
  @lines.push(Line { name, server: @machines.size - 1 })
}

pub fn Factory.add_spare(edit self, name: Str, slots: Size, wired: [LineId]) {
  @machines.push(Hardware { name, slots, wired })
}

// The coordinator, and then each machine.
pub fn Factory.nodes(self) -> List<Node> {
  var nodes: List<Node> = [:coordinator]
  for id in 0..@machines.size { nodes.push(:machine(id)) }
  nodes
}

pub spec fn Factory.is_wired(self, machine: Int, line: Int) -> Bool {
  0 <= machine < @machines.size and any wired in @machines[machine].wired { wired == line }
}

// For each line, the machines that are wired to it. Those that fewer lines could use come first.
pub fn Factory.machines_by_line(self) -> List<List<MachineId>> {
  claim result.size == @lines.size
  claim every line, machines in result {
    every machine in machines { @is_wired(machine, line) }
  }

  claim every id, machine in @machines {
    every line in machine.wired { line < result.size and result[line].has(id) }
  }

  var by_line = List.filled(@lines.size, List<MachineId>())
  for id, machine in @machines {
    for line in machine.wired { by_line[line].push(id) }
  }

  by_line.map(machines => machines.sorted_by(id => @machines[id].wired.size))
}
