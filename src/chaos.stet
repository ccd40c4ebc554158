// Adds random faults to a scenario.
import random { Rng }
import ./factory { Factory }
import ./network
import ./protocol { Node }
import ./scenario { Action, Event, Scenario }

// Each fault is undone within this time, which is long enough for a takeover on the shortest lease.
pub const longest_fault = 3s

pub fn add_faults(edit scenario: Scenario, count: Size, seed: Int) {
  var rng = random.stream(seed, 1)
  nodes = scenario.factory.nodes()
  for _ in 0..count {
    node = nodes[rng.below(nodes.size)]
    (fault, repair): (Action, Action) = match rng.below(3) {
      0 => (:crash(node), :restart(node))
      1 => (:network(:isolate(node)), :network(:reconnect(node)))
      else => {
        peer = peer_of(node, scenario.factory, edit rng)
        (:network(:cut(node, peer)), :network(:mend(node, peer)))
      }
    }

    at = network.between(0s, scenario.length, edit rng)
    scenario.events.push(Event { at, action: fault })
    scenario.events.push(Event {
      at: at + network.between(0s, longest_fault, edit rng),
      action: repair,
    })
  }
}

// Picks a node that this one may talk to, since cutting any other link would do nothing.
fn peer_of(node: Node, factory: Factory, edit rng: Rng) -> Node {
  :machine(id) = node else return :machine(rng.below(factory.machines.size))

  var peers: List<Node> = [:coordinator]
  for other, machine in factory.machines {
    shares_a_line = machine.wired.any(line => factory.machines[id].wired.has(line))
    if other != id and shares_a_line { peers.push(:machine(other)) }
  }

  peers[rng.below(peers.size)]
}
