// A simulated network, which loses, repeats, delays and reorders messages, and can be partitioned.
import random { Rng }
import ./protocol { Node }

pub type Percent = Int where 0 <= it <= 100
pub type Delay = Duration where it >= 0s
pub data DelayRange { shortest: Delay, longest: Delay } where shortest <= longest

pub type Change =
  | isolate(Node)
  | reconnect(Node)
  | cut(Node, Node)  // in both directions
  | mend(Node, Node)
  | loss(Percent)
  | duplicate(Percent)
  | delay(DelayRange)
  | straggle(Percent, Delay)  // This share of messages is held up for as much as this, on top.

pub type Network {
  isolated: Set<Node> = Set(),
  cuts: Set<(Node, Node)> = Set(),
  loss: Percent = 5,
  duplicates: Percent = 2,
  delay: DelayRange = DelayRange { shortest: 1ms, longest: 20ms },
  stragglers: Percent = 1,
  straggler_delay: Delay = 3s,
  pub readonly sent: Size = 0,
  pub readonly lost: Size = 0,
}

pub fn Network.new() -> Network { Network {} }

pub fn Network.apply(edit self, change: Change) {
  match change {
    :isolate(node) => _ = @isolated.add(node)
    :reconnect(node) => _ = @isolated.swap_remove(node)
    :cut(a, b) => @cuts.extend([(a, b), (b, a)])
    :mend(a, b) => @cuts.retain(link => link != (a, b) and link != (b, a))
    :loss(percent) => @loss = percent
    :duplicate(percent) => @duplicates = percent
    :delay(range) => @delay = range
    :straggle(percent, delay) => {
      @stragglers = percent
      @straggler_delay = delay
    }
  }
}

// Returns how long each copy of a message takes to arrive. A partition doesn't stop the messages
// that are already on their way.
pub fn Network.carry(edit self, from: Node, to: Node, edit rng: Rng) -> List<Duration> {
  @sent += 1
  is_blocked = @isolated.has(from) or @isolated.has(to) or @cuts.has((from, to))
  if is_blocked or happens(@loss, edit rng) {
    @lost += 1
    return []
  }

  var delays: List<Duration> = [@draw_delay(edit rng)]
  if happens(@duplicates, edit rng) { delays.push(@draw_delay(edit rng)) }
  delays
}

fn Network.draw_delay(self, edit rng: Rng) -> Duration {
  usual = between(@delay.shortest, @delay.longest, edit rng)
  if happens(@stragglers, edit rng) {
    usual + between(0s, @straggler_delay, edit rng)
  } else {
    usual
  }
}

fn happens(percent: Percent, edit rng: Rng) -> Bool { rng.below(100) < percent }

pub fn between(shortest: Duration, longest: Duration, edit rng: Rng) -> Duration {
  rng.between(shortest.micros(), longest.micros()) * 1us
}
