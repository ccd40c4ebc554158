// Looks for a better plan than the matching's. Nothing here is proved, so `choose` checks the
// answer against the matching.
part of takeover

// The order of preference. Each aim only settles the ties that the earlier ones leave. A line has
// failed if it's down or silent.
type Aim =
  | restore_due           // The ready spares restore the most lines that are due,
  | restore_down          // the most that are down,
  | restore_failed        // and the most that have failed.
  | restore_down_later    // Once the coming spares are free too, it's the most that are down,
  | restore_failed_later  // and the most that have failed.
  | keep_promises         // The fewest promised spares are spent.
  | keep_only_spares      // The fewest lines lose their only spare, if no silent server returns.
  | keep_only_spares_now  // The fewest lose it if they all return.
  | serve_earlier_lines   // The ready spares go to the earliest lines in the queue.
  | follow_matching       // The most pairs are as the matching made them.

// A kept spare is both ready for its own line and coming free, so those count as two spares.
type Spare = ready(MachineId) | coming(MachineId)

// One line's place in a plan. A spare that's only coming has no stake, and isn't matched.
data Pairing {
  standing: Standing,
  is_ready: Bool,
  stake: Stake = Stake {},
  is_matched: Bool = false,  // The matching made the same pair.
}

// How much a pairing does for an aim, or against it if that's below zero.
fn Pairing.gain(self, aim: Aim) -> Int {
  is_due = @standing is :due
  is_down = @standing.is_down()
  has_failed = @standing is not :healthy
  match aim {
    :restore_due => one_if(is_due and @is_ready)
    :restore_down => one_if(is_down and @is_ready)
    :restore_failed => one_if(has_failed and @is_ready)
    :restore_down_later => one_if(is_down)
    :restore_failed_later => one_if(has_failed)
    :keep_promises => -one_if(has_failed and @stake.is_promised)
    :keep_only_spares => if has_failed { -@stake.lines } else { 0 }
    :keep_only_spares_now => if is_due { -@stake.lines } else { 0 }
    :serve_earlier_lines => one_if(@is_ready)
    :follow_matching => one_if(@is_matched)
  }
}

fn one_if(condition: Bool) -> Int {
  if condition { 1 } else { 0 }
}

// The matching's plan is the best already, unless it spends an only spare now or a spare is coming
// free.
fn may_gain(queue: [Line], stakes: [Stake], taken_now: [Size?]) -> Bool {
  is_any_coming = queue.any(line => not line.coming.is_empty())
  taken_now.any(choice => choice is some(spare) and (stakes[spare].lines > 0 or is_any_coming))
}

// Returns the ready spares of the plan that best meets the aims.
fn weigh(queue: [Line], stakes: [Stake], matched: [Size?]) -> Assignment {
  offers = List.filled_by(queue.size, place => {
    Line { standing, ready, coming, .. } = queue[place]
    var own = List<Offer>()
    for id in ready {
      is_matched = matched[place] == id
      pairing = Pairing { standing, is_ready: true, stake: stakes[id], is_matched }
      own.push(Offer { spare: number(:ready(id)), cost: pairing.cost(place, queue.size) })
    }

    for id in coming {
      pairing = Pairing { standing, is_ready: false }
      own.push(Offer { spare: number(:coming(id)), cost: pairing.cost(place, queue.size) })
    }

    own
  })

  plan = cheapest.assign(offers, 2 * stakes.size)
  List.filled_by(queue.size, place => {
    queue[place].ready.first_where(id => plan[place] == number(:ready(id)))
  })
}

// The search knows spares only by number.
table number(spare: Spare) -> Size {
  :ready(id)  => 2 * id
  :coming(id) => 2 * id + 1
}

// Each aim has a band of tiers, with room for one to a line. Most use only the first, so that lines
// count alike. But serving a line outweighs serving all that are behind it in the queue.
fn Pairing.cost(self, place: Size, line_count: Size) -> Cost {
  Cost.of(Aim.all.map(aim => {
    band = Int(aim) * line_count
    (Size(if aim is :serve_earlier_lines { band + place } else { band }), -@gain(aim))
  }))
}
