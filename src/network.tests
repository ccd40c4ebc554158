import random

const a = Node.machine(0)
const b = Node.machine(1)

fn reliable() -> Network { Network { loss: 0, duplicates: 0, stragglers: 0 } }

fn Network.reaches(edit self, from: Node, to: Node) -> Bool {
  var rng = random.new(1)
  not @carry(from, to, edit rng).is_empty()
}

test "a cut blocks one link in both directions, until it's mended" {
  var network = reliable()
  network.apply(:cut(a, b))
  expect not network.reaches(a, b)
    and not network.reaches(b, a)
    and network.reaches(a, :coordinator)
  network.apply(:mend(b, a))
  expect network.reaches(a, b) and network.reaches(b, a)
}

test "an isolated node neither sends nor receives, until it's reconnected" {
  var network = reliable()
  network.apply(:isolate(a))
  expect not network.reaches(a, b) and not network.reaches(:coordinator, a)
  network.apply(:reconnect(a))
  expect network.reaches(a, b)
}

test "messages are lost, repeated and held up at about the rates that were asked for" {
  var network = reliable(), rng = random.new(1)
  network.apply(:loss(20))
  network.apply(:duplicate(50))
  network.apply(:delay(DelayRange { shortest: 5ms, longest: 10ms }))
  network.apply(:straggle(10, 1s))

  var delays = List<Duration>()
  for _ in 0..10_000 { delays += network.carry(a, b, edit rng) }
  expect network.sent == 10_000 and 1_800 < network.lost < 2_200
  expect 11_500 < delays.size < 12_500 and delays.all(delay => 5ms <= delay <= 1010ms)
  expect 1_000 < delays.count(delay => delay > 10ms) < 1_400
}
