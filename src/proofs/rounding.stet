part of rounding

spec fn ahead_of(places: [Place], place: Place) -> Int { places.count(other => other < place) }

proof fn position_counts_those_ahead(queue: [Place], at: Int) {
  require 0 <= at < queue.size
  require every i in 0..queue.size { (queue[i] < queue[at]) == (i < at) }
  claim ahead_of(queue, queue[at]) == at
}

proof fn fewer_are_ahead(places: [Place], at: Int, other: Place) {
  require 0 <= at < places.size
  claim (places[at] < other) == (ahead_of(places, places[at]) < ahead_of(places, other))
}

proof fn parts_add_up(credits: Int, weights: [Int], total: Int, wholes: [Int], remainders: [Int]) {
  require wholes.size == weights.size and remainders.size == weights.size
  require every i, weight in weights { wholes[i] * total + remainders[i] == credits * weight }
  claim wholes.sum() * total + remainders.sum() == credits * weights.sum()

  if weights.size > 0 {
    parts_add_up(credits, weights[1..], total, wholes[1..], remainders[1..])
  }
}

// Each fraction is less than a credit, so there are at least as many fractions as odd credits.
proof fn winners_have_fractions(remainders: [Int], extras: [Int], total: Int) {
  require extras.size == remainders.size and remainders.sum() == extras.sum() * total
  require every i, extra in extras { 0 <= extra <= 1 and 0 <= remainders[i] < total }
  require every i, extra in extras {
    every j, other in extras {
      if remainders[j] > remainders[i] { other >= extra }
    }
  }

  claim every i, extra in extras {
    if remainders[i] == 0 { extra == 0 }
  }

  prove every i, extra in extras {
    if remainders[i] == 0 { extra == 0 }
  } by {
    if extra > 0 { falls_short(remainders, extras, total) }
  }
}

proof fn falls_short(remainders: [Int], extras: [Int], total: Int) {
  require extras.size == remainders.size
  require every i, extra in extras { remainders[i] + extra <= extra * total }
  claim remainders.sum() + extras.sum() <= extras.sum() * total

  if extras.size > 0 { falls_short(remainders[1..], extras[1..], total) }
}
