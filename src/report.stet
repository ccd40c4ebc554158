// Watches a run, and writes its timeline and how it ended.
import unicode
import ./audit { Breach }
import ./network { Change }
import ./protocol { LineId, MachineId, Node, tick_period }
import ./scenario { Action, Scenario }
import ./world { Refusal, Start, World }

pub data Report { text: Text, is_safe: Bool }

// A change of cover is shown once it's complete, or after this long if it drags on.
const longest_rearrangement = 1s

pub fn simulate(scenario: Scenario, seed: Int) -> Report {
  var reporter = Reporter {
    world: World.new(scenario, seed),
    statuses: List.filled(scenario.factory.lines.size, :starting),
    shown_cover: List.filled(scenario.factory.machines.size, List<LineId>()),
  }

  loop {
    reporter.watch_until(min(reporter.world.now + tick_period, scenario.length))
    if reporter.world.now == scenario.length { break }
  }

  Report {
    text: reporter.timeline + "\n" + reporter.summary(scenario.has_handbacks()),
    is_safe: reporter.breaches.is_empty(),
  }
}

type Status = starting | running | stopped(since: Duration)

type Reporter {
  world: World,
  statuses: List<Status>,
  shown_cover: List<List<LineId>>,  // for each machine, the lines that it was last shown to protect
  settled_at: Duration = 0s,
  takeover_count: Size = 0,
  handback_count: Size = 0,
  breaches: Set<Breach> = Set(),
  timeline: Text = "",
}

fn Reporter.watch_until(edit self, until: Duration) {
  while @world.next(until) is some(happening) {
    match happening {
      :action(action, refusal) => @note(@action_text(action, refusal))
      :start(start) => @note_start(start)
      :breach(breach) => if @breaches.add(breach) { @note("RULE BROKEN: {@breach_text(breach)}") }
    }
  }

  for line in 0..@statuses.size { @note_status(line) }
  if not @world.is_rearranging() or until - @settled_at >= longest_rearrangement {
    @settled_at = until
    @note_cover()
  }
}

fn Reporter.note(edit self, text: Str) {
  @timeline.add("{seconds(@world.now).pad_start(8)}  {text}\n")
}

fn Reporter.add_detail(edit self, text: Str) { @timeline.add("{" ".repeat(12)}{text}\n") }

fn Reporter.note_start(edit self, start: Start) {
  if start.from == start.to { return }

  outage = match replace(edit @statuses[start.line], :running) {
    :stopped(since) => outage_text(@world.now - since)
    // A handback always stops its line, though that may be over between two looks.
    :starting | :running => if start.is_handback { outage_text(0s) } else { "" }
  }

  taking = "{@name(start.to)} takes {@line_name(start.line)}"
  origin = "starts from step {start.state.steps}"
  if start.is_handback {
    @handback_count += 1
    @note("HANDBACK: {taking} back from {@name(start.from)}{outage}")
    @add_detail("{origin}, with {start.taken.steps} taken")
  } else {
    @takeover_count += 1
    @note("TAKEOVER: {taking} from {@name(start.from)}{outage}")
    @add_detail("{origin}, with {start.acknowledged.steps} acknowledged")
  }

  @add_detail(@unprotected_text())
}

fn Reporter.note_status(edit self, line: LineId) {
  match (@statuses[line], @world.runner(line)) {
    (:running, none) => {
      @note("{@line_name(line)} stops")
      @statuses[line] = :stopped(@world.now)
    }
    (:stopped(_), some(runner)) => {
      @note("{@line_name(line)} resumes on {@name(runner)}")
      @statuses[line] = :running
    }
    (:starting, some(_)) => @statuses[line] = :running
    (:running, some(_)) | (:starting | :stopped(_), none) => {}
  }
}

fn Reporter.note_cover(edit self) {
  var cover = List.filled(@shown_cover.size, List<LineId>())
  for line in 0..@statuses.size {
    for spare in @world.protectors(line) { cover[spare].push(line) }
  }

  if cover == @shown_cover { return }
  @note("cover changes")
  for spare, lines in cover {
    if lines == @shown_cover[spare] { continue }
    names = lines.map(line => @line_name(line))
    is_running = @world.authority(spare) is not none
    news = if is_running { "is used up" } else { "is ready for {listed(names, "no line")}" }
    @add_detail("{@name(spare)} {news}")
  }

  @add_detail(@unprotected_text())
  @shown_cover = cover
}

fn Reporter.unprotected_text(self) -> Text {
  var names = List<Text>()
  for id, line in @world.factory.lines {
    if not @world.protectors(id).is_empty() { continue }
    names.push(if @world.runner(id) is none { "{line.name} (down)" } else { line.name })
  }

  "unprotected: {listed(names, "none")}"
}

fn Reporter.on_spares_text(self) -> Text {
  var names = List<Text>()
  for id, line in @world.factory.lines {
    if @world.runner(id) is some(runner) and runner != line.server { names.push(line.name) }
  }

  "on a spare: {listed(names, "none")}"
}

fn Reporter.summary(self, has_handbacks: Bool) -> Text {
  var rows: List<List<Text>> = [["line", "runs on", "acknowledged", "ready spares"]]
  for id, line in @world.factory.lines {
    rows.push([
      line.name,
      if @world.runner(id) is some(runner) { @name(runner) } else { "(down)" },
      "{@world.audit.lines[id].acknowledged.steps}",
      listed(@world.protectors(id).map(spare => @name(spare)), "(none)"),
    ])
  }

  var counts = "{@takeover_count.with_noun("takeover", "takeovers")} in {seconds(@world.now)}"
  counts.add("; {@unprotected_text()}")
  if has_handbacks {
    counts.add("\n{@handback_count.with_noun("handback", "handbacks")}; {@on_spares_text()}")
  }

  network = @world.network
  verdict = if @breaches.is_empty() {
    "The audit saw no rule broken."
  } else {
    "THE AUDIT SAW A RULE BROKEN."
  }

  """
    {unicode.format_table(rows, [:left, :left, :right, :left])}
    {counts}
    The network lost {network.lost.with_commas()} of {network.sent.with_noun("message", "messages")}.
    {verdict}

    """
}

fn Reporter.action_text(self, action: Action, refusal: Refusal?) -> Text {
  match action {
    :crash(node) => "{@node_name(node)} crashes"
    :restart(node) => "{@node_name(node)} restarts"
    :network(change) => @change_text(change)
    :handback(line) => "handback of {@line_name(line)} is {answer_text(refusal, "requested")}"
    :lease(length) => "lease of {seconds(length)} is {answer_text(refusal, "set")}"
  }
}

fn answer_text(refusal: Refusal?, if_accepted: Str) -> Str {
  match refusal {
    some(:coordinator_down) => "refused: the coordinator is down"
    some(:on_own_server) => "refused: it's on its own server"
    none => if_accepted
  }
}

fn Reporter.change_text(self, change: Change) -> Text {
  match change {
    :isolate(node) => "{@node_name(node)} is isolated"
    :reconnect(node) => "{@node_name(node)} is reconnected"
    :cut(a, b) => "the link between {@node_name(a)} and {@node_name(b)} is cut"
    :mend(a, b) => "the link between {@node_name(a)} and {@node_name(b)} is mended"
    :loss(share) => "the network loses {share}% of messages"
    :duplicate(share) => "the network repeats {share}% of messages"
    :delay(range) => "messages take from {range.shortest} to {range.longest}"
    :straggle(share, delay) => "the network holds {share}% of messages for up to {delay} more"
  }
}

fn Reporter.breach_text(self, breach: Breach) -> Text {
  match breach {
    :lost_state(machine, line) =>
      "{@name(machine)} runs {@line_name(line)} without all its acknowledged state"
    :two_owners(machine, line) =>
      "{@name(machine)} runs {@line_name(line)} while another machine may"
    :two_lines(machine, line) => "{@name(machine)} runs {@line_name(line)} as well as another line"
    :dropped_step(machine, line) =>
      "{@name(machine)} takes {@line_name(line)} back without every step that was taken"
  }
}

fn Reporter.name(self, machine: MachineId) -> Text { @world.factory.machines[machine].name }
fn Reporter.line_name(self, line: LineId) -> Text { @world.factory.lines[line].name }

fn Reporter.node_name(self, node: Node) -> Text {
  if node is :machine(id) { @name(id) } else { "the coordinator" }
}

fn listed(names: [Text], if_empty: Str) -> Text {
  if names.is_empty() { if_empty } else { names.join(", ") }
}

fn outage_text(length: Duration) -> Text { ", after {seconds(length)} down" }

fn seconds(time: Duration) -> Text { "{time.float_seconds().to_fixed(2)}s" }
