import ./takeover

fn offer(spare: Size, take amounts: List<(Size, Int)>) -> Offer {
  Offer { spare, cost: Cost.of(amounts) }
}

test "a line moves aside, or goes without, if that's cheaper in all" {
  first = [offer(0, [(0, -3)]), offer(1, [(0, -2)])]
  expect assign([first, [offer(0, [(0, -2)])]], 2) == [1, 0]
  expect assign([first[..1], [offer(0, [(0, -4)])]], 1) == [none, 0]
}

test "the least amount on one tier outweighs the most on a later one" {
  expect assign([[offer(0, [(1, -1_000_000)]), offer(1, [(0, -1), (1, 9)])]], 2) == [1]
}

test "there may be no lines or no spares" {
  expect assign([], 3).is_empty()
  expect assign([[]], 0) == [none]
}

type Amount = Int where -2 <= it <= 2

test "no other assignment is cheaper" (costs: [[[Amount; 3]?; 4]; 4]) {
  options = costs.map(
    row => List.filled_by(4, spare => Size(spare)).filter(spare => row[spare] is not none)
  )
  offers = List.filled_by(4, line => options[line].map(spare => {
    offer(spare, List.filled_by(3, tier => (Size(tier), amount_of(costs[line], spare, tier))))
  }))

  choices = takeover.every_choice(options)
  totals = choices.map(choice => List.filled_by(3, tier => {
    List.filled_by(4, line => amount_of(costs[line], choice[line], tier)).sum()
  }))

  expect choices.find(assign(offers, 4)) is some(at) and totals[at] == totals.min()
}

fn amount_of(row: [[Amount; 3]?; 4], choice: Size?, tier: Int) -> Int {
  if choice is some(spare) and row[spare] is some(amounts) { amounts[tier] } else { 0 }
}
