// A scenario file: a factory, and what happens to it. README.md describes the format.
import ./factory { Factory }
import ./network { Change, Delay, DelayRange, Percent }
import ./protocol { Lease, LineId, Node, shortest_lease }

// A clock's speed, as a percentage of the true one. It may be worse than the protocol allows for,
// to show what goes wrong then.
pub type Speed = Int where 50 <= it <= 200

pub type Action = crash(Node) | restart(Node) | network(Change) | handback(LineId) | lease(Lease)
pub data Event { at: Duration, action: Action }

pub data Scenario {
  factory: Factory,
  speeds: Map<Node, Speed> = Map(),
  events: List<Event> = [],
  length: Duration = 0s,
  auto_handback: Duration? = none,  // how long a server has to be ready, to get its line unasked
}

pub fn Scenario.has_handbacks(self) -> Bool {
  @auto_handback is not none or @events.any(event => event.action is :handback(_))
}

// How long a run goes on after its last event, unless the file says. That's enough for a takeover,
// which may have to wait out a lease that has since been set back.
fn Scenario.settling_time(self) -> Duration {
  var longest: Duration = shortest_lease
  for event in @events {
    if event.action is :lease(lease) { longest = max(longest, lease) }
  }

  3s + longest * 2
}

pub data Invalid { message: Text }

pub fn parse(text: Str) -> Scenario {
  var parser = Parser { scenario: Scenario { factory: Factory.new() } }
  for index, line in text.lines() {
    parser.read(line.cut('#').0.words().list()) catch e {
      fail Invalid { message: "line {index + 1}: {e.message}" }
    }
  }

  var scenario = take parser.scenario
  if scenario.factory.lines.is_empty() { fail Invalid { message: "the factory has no lines" } }

  last_event = scenario.events.map(event => event.at).max() else 0s
  scenario.length = parser.length else (last_event + scenario.settling_time())
  if last_event > scenario.length {
    fail Invalid { message: "the run ends at {scenario.length}, before the event at {last_event}" }
  }

  scenario
}

type Named = line(LineId) | node(Node)

type Parser {
  scenario: Scenario,
  names: Map<Text, Named> = Map.of_pairs([("coordinator", :node(:coordinator))]),
  length: Duration? = none,
}

fn Parser.read(edit self, words: [Str]) {
  match words {
    [] => {}
    ["line", name, "server", server] => @add_line(name, server)
    ["line", ..] => fail expected("line NAME server NAME")
    ["spare", name, "slots", slots, "wired", _, ..] => @add_spare(name, slots, words[5..])
    ["spare", ..] => fail expected("spare NAME slots COUNT wired LINE...")
    ["clock", node, speed] => @scenario.speeds[@node(node)] = parse_speed(speed)
    ["clock", ..] => fail expected("clock NODE PERCENT")
    ["run", length] => @length = parse_time(length)
    ["run", ..] => fail expected("run TIME")
    ["auto-handback", wait] => @scenario.auto_handback = parse_time(wait)
    ["auto-handback", ..] => fail expected("auto-handback TIME")
    ["at", at, _, ..] => @add_events(parse_time(at), words[2..])
    ["at", ..] => fail expected("at TIME ACTION")
    else => @add_events(0s, words)
  }
}

fn Parser.add_line(edit self, name: Str, server: Str) {
  @declare(name, :line(@scenario.factory.lines.size))
  @declare(server, :node(:machine(@scenario.factory.machines.size)))
  @scenario.factory.add_line(name, server)
}

fn Parser.add_spare(edit self, name: Str, slots: Str, lines: [Str]) {
  count = slots.to_int() else fail misread("a number of slots", slots)
  if count < 1 { fail Invalid { message: "a spare needs at least one slot" } }

  var wired = Set<LineId>()
  for line in lines {
    if not wired.add(@line(line)) { fail Invalid { message: "{name} is wired to {line} twice" } }
  }

  @declare(name, :node(:machine(@scenario.factory.machines.size)))

  // It could never use more slots than it has wires.
  @scenario.factory.add_spare(name, min(count, wired.size), wired.keys())
}

fn Parser.declare(edit self, name: Str, named: Named) {
  if name.char_list().any(c => c.is_unsafe_to_print()) {
    fail Invalid { message: "a name can't have control characters" }
  }

  if @names.has(name) { fail Invalid { message: "the name {name} is taken" } }
  @names[name] = named
}

fn Parser.line(self, name: Str) -> LineId {
  some(:line(id)) = @names.get(name) else fail Invalid { message: "no line is named {name}" }
  id
}

fn Parser.node(self, name: Str) -> Node {
  match @names.get(name) {
    some(:node(node)) => node
    some(:line(_)) => fail Invalid { message: "{name} is a line, so name its server instead" }
    none => fail Invalid { message: "no machine is named {name}" }
  }
}

fn Parser.add_events(edit self, at: Duration, words: [Str]) {
  actions: List<Action> = match words {
    ["crash", _, ..] => words[1..].map(name => :crash(@node(name)))
    ["restart", _, ..] => words[1..].map(name => :restart(@node(name)))
    ["isolate", _, ..] => words[1..].map(name => :network(:isolate(@node(name))))
    ["reconnect", _, ..] => words[1..].map(name => :network(:reconnect(@node(name))))
    ["crash" | "restart" | "isolate" | "reconnect"] => fail expected("{words[0]} NODE...")
    ["handback", _, ..] => words[1..].map(name => :handback(@line(name)))
    ["handback"] => fail expected("handback LINE...")
    ["lease", length] => [:lease(parse_lease(length))]
    ["lease", ..] => fail expected("lease TIME")
    else => [:network(@change(words))]
  }

  for action in actions { @scenario.events.push(Event { at, action }) }
}

fn Parser.change(self, words: [Str]) -> Change {
  match words {
    ["cut", a, b] => :cut(@node(a), @node(b))
    ["mend", a, b] => :mend(@node(a), @node(b))
    ["cut" | "mend", ..] => fail expected("{words[0]} NODE NODE")
    ["loss", share] => :loss(parse_share(share))
    ["duplicate", share] => :duplicate(parse_share(share))
    ["loss" | "duplicate", ..] => fail expected("{words[0]} PERCENT")
    ["delay", shortest, longest] => :delay(parse_range(shortest, longest))
    ["delay", ..] => fail expected("delay TIME TIME")
    ["straggle", share, delay] => :straggle(parse_share(share), parse_time(delay))
    ["straggle", ..] => fail expected("straggle PERCENT TIME")
    else => fail Invalid { message: "{words[0]} isn't an action" }
  }
}

fn parse_range(from: Str, to: Str) -> DelayRange {
  shortest = parse_time(from)
  longest = parse_time(to)
  if shortest > longest { fail Invalid { message: "the shorter delay comes first" } }
  DelayRange { shortest, longest }
}

fn parse_time(word: Str) -> Delay {
  to_time(word) else fail misread("a time such as 20ms or 1.5s", word)
}

fn parse_lease(word: Str) -> Lease {
  if to_time(word) is some(time) and Lease.of(time) is some(lease) { return lease }
  fail misread("a time from 1s to 60s", word)
}

fn to_time(word: Str) -> Delay? {
  for (unit, seconds) in [("ms", 0.001), ("s", 1.0), ("m", 60.0)] {
    number = word.strip_suffix(unit) else continue
    return Delay.of(try Duration.from_float_seconds((try number.to_float()) * seconds))
  }

  none
}

fn parse_share(word: Str) -> Percent {
  Percent.of(parse_percent(word)) else fail misread("a share from 0% to 100%", word)
}

fn parse_speed(word: Str) -> Speed {
  Speed.of(parse_percent(word)) else fail misread("a speed from 50% to 200%", word)
}

fn parse_percent(word: Str) -> Int {
  word.strip_suffix("%")?.to_int() else fail misread("a whole percentage such as 5%", word)
}

fn expected(form: Str) -> Invalid { Invalid { message: "expected {form}" } }
fn misread(kind: Str, word: Str) -> Invalid { expected("{kind}, but found {word}") }
