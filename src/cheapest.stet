// Pairs lines with spares at the least total cost, by the Hungarian method. A line may go without,
// which costs nothing, so a pair is only worth making if its cost is below zero.
import ./matching { Assignment }

// An amount on each of any number of tiers. Each tier outweighs all the later ones together.
pub type Cost { amounts: List<(Size, Int)> = [] }  // in order of tier, leaving out each 0

// Takes pairs of a tier and an amount.
pub fn Cost.of(take amounts: List<(Size, Int)>) -> Cost {
  require every at in 1..amounts.size { amounts[at - 1].0 < amounts[at].0 }

  amounts.retain(pair => pair.1 != 0)
  Cost { amounts }
}

fn Cost.plus(self, other: Cost, times: Int = 1) -> Cost {
  var sums = List<(Size, Int)>(), at = 0
  sums.reserve(@amounts.size + other.amounts.size)
  for (tier, amount) in other.amounts {
    var sum = amount * times
    while @amounts.get(at) is some(own) and own.0 <= tier {
      if own.0 == tier { sum += own.1 } else { sums.push(own) }
      at += 1
    }

    if sum != 0 { sums.push((tier, sum)) }
  }

  sums.extend(@amounts[at..])
  Cost { amounts: sums }
}

fn Cost.minus(self, other: Cost) -> Cost { @plus(other, times: -1) }

// The first tier on which they differ decides.
fn Cost.is_below(self, other: Cost) -> Bool {
  for at, (tier, amount) in @amounts {
    (its_tier, its_amount) = other.amounts.get(at) else return amount < 0
    if tier != its_tier {
      return if tier < its_tier { amount < 0 } else { its_amount > 0 }
    }

    if amount != its_amount { return amount < its_amount }
  }

  other.amounts.get(@amounts.size) is some((_, amount)) and amount > 0
}

pub data Offer { spare: Size, cost: Cost }

// `offers` lists the spares that each line could use.
pub fn assign(take offers: List<List<Offer>>, spare_count: Size) -> Assignment {
  // A line that goes without gets a made-up spare of its own.
  for line, edit own in offers { own.push(Offer { spare: spare_count + line, cost: Cost {} }) }

  var market = Market {
    held: List.filled(offers.size, none),
    line_of: List.filled(spare_count + offers.size, none),
    prices: List.filled(spare_count + offers.size, Cost {}),
  }

  for line in 0..offers.size { market.place(offers, line) }
  market.held.map(held => if held is some(offer) and offer.spare < spare_count {
    offer.spare
  } else {
    none
  })
}

// Each line holds its cheapest offer, once the spare's price is added, and a free spare has no
// price. So no other way to pair those lines is cheaper.
data Market { held: List<Offer?>, line_of: List<Size?>, prices: List<Cost> }

// A line takes up an offer. `total` is what that costs, with the moves that displaced the line.
data Step { line: Size, offer: Offer, total: Cost }

fn is_cheaper(a: Step, b: Step) -> Bool { a.total.is_below(b.total) }

// Finds `line` a spare, by the cheapest chain of moves that ends at a free one.
fn Market.place(edit self, offers: [List<Offer>], line: Size) {
  var steps = Heap<Step>(), reached = Map<Size, Step>()
  var mover = line, so_far = Cost {}
  loop {
    for offer in offers[mover] {
      if reached.has(offer.spare) { continue }
      total = so_far.plus(@priced(offer))
      steps.push(Step { line: mover, offer, total }, is_cheaper)
    }

    while steps.peek() is some(step) and reached.has(step.offer.spare) { steps.pop(is_cheaper) }
    step = steps.pop(is_cheaper) else panic("the line can always go without")
    reached[step.offer.spare] = step
    mover = @line_of[step.offer.spare] else return @move_along(reached, step)
    so_far = step.total.minus(@priced(@held[mover] else panic("it holds that spare")))
  }
}

fn Market.priced(self, offer: Offer) -> Cost { offer.cost.plus(@prices[offer.spare]) }

// Makes the chain of moves that ends with `last`. `reached` has the cheapest step to each spare.
fn Market.move_along(edit self, reached: Map<Size, Step>, last: Step) {
  for spare, step in reached {
    @prices[spare] = @prices[spare].plus(last.total.minus(step.total))
  }

  var spare = last.offer.spare
  while reached.get(spare) is some(step) {
    @line_of[spare] = step.line
    spare = replace(edit @held[step.line], step.offer)?.spare else return
  }
}
