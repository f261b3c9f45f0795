// Rounds the exact shares of a fund's recipients, once, without breaking a cap.
//
// Giving the odd credits to the largest fractions is the same as setting a bar, and rounding up the
// fractions above it as far as the caps allow. Those that tie at the bar take turns.
part proofs/portions

import ./divide { Credits }
import ./levels { Claimant, Level, can_fill, exact_offer, exact_share }

// What a claimant gets. `level` is the one that its members' exact shares follow.
pub data Portion { credits: Credits, level: Level, members: List<Portion> = [] }

// Nobody gets more than their room, and a group gets just what its members do.
pub spec fn fits(claimant: Claimant, portion: Portion) -> Bool {
  portion.credits <= claimant.room
    and portion.members.size == claimant.members.size
    and (portion.members.is_empty() or portion.credits == portion.members.sum(each => each.credits))
    and every i in 0..claimant.members.size { fits(claimant.members[i], portion.members[i]) }
}

// What a claimant gets if the fractions above `bar` are rounded up. One that's full has no
// fraction.
spec fn rounded(claimant: Claimant, level: Level, bar: Int) -> Int {
  claim 0 <= result <= claimant.room

  exact = exact_offer(claimant, level)
  if exact >= claimant.room * level.weight { return claimant.room }
  if claimant.members.is_empty() {
    return exact / level.weight + Int(exact % level.weight > bar)
  }

  min(claimant.room, claimant.members.sum(member => rounded(member, level, bar)))
}

// Fractions above the bar are rounded up, and those below it down. Of those at the bar, nobody is
// rounded up ahead of anyone who's declared earlier and could be.
spec fn are_settled(members: [Claimant], level: Level, bar: Int, shares: [Credits]) -> Bool {
  0 < bar <= level.weight and shares.size == members.size and every i, member in members {
    rounded(member, level, bar) <= shares[i] <= rounded(member, level, bar - 1)
      and (shares[i] == rounded(member, level, bar)
        or every j in 0..i { shares[j] == rounded(members[j], level, bar - 1) })
  }
}

// A recipient gets less than one credit more or less than its exact share. A group that its exact
// share fills ends full, and its members share that at a level of their own.
pub spec fn is_fair(claimant: Claimant, level: Level, portion: Portion) -> Bool {
  exact = exact_share(claimant, level)
  if claimant.members.is_empty() {
    return (portion.credits - 1) * level.weight < exact < (portion.credits + 1) * level.weight
  }

  inner = portion.level
  shares = portion.members.map(member => member.credits)
  follows_level = if exact == claimant.room * level.weight {
    portion.credits == claimant.room
      and exact_offer(claimant, inner) == claimant.room * inner.weight
  } else {
    inner == level
  }

  follows_level
    and portion.members.size == claimant.members.size
    and (any bar: Int { are_settled(claimant.members, inner, bar, shares) })
    and every i in 0..claimant.members.size {
      is_fair(claimant.members[i], inner, portion.members[i])
    }
}

// The exact shares add up to as many of the credits as there's room for, and so do the rounded
// ones.
pub spec fn is_apportioned(top: Claimant, credits: Int, portion: Portion) -> Bool {
  portion.credits == min(credits, top.room) and fits(top, portion) and any level: Level {
    exact_offer(top, level) == portion.credits * level.weight and is_fair(top, level, portion)
  }
}

pub fn apportion(top: Claimant, credits: Credits) -> Portion {
  proved require can_fill(top)
  claim is_apportioned(top, credits, result)

  given = min(credits, top.room)
  level = top.level_for(given)
  proof rounding_brackets_the_share(top, level)
  portion_of(top, level, given, level.weight)
}

fn portion_of(claimant: Claimant, level: Level, credits: Credits, outer_bar: Int) -> Portion {
  proved require can_fill(claimant)
  proved require rounded(claimant, level, level.weight) <= credits <= rounded(claimant, level, 0)
  claim result.credits == credits and fits(claimant, result) and is_fair(claimant, level, result)

  if claimant.members.is_empty() { return Portion { credits, level } }
  inner = if claimant.is_full_at(level) { claimant.level_for(credits) } else { level }
  proof rounding_brackets_the_offer(claimant, inner)
  bar = find_bar(claimant.members, inner, credits, outer_bar)
  shares = settle(claimant.members, inner, credits, bar)
  var members = List<Portion>()
  for i, member in claimant.members {
    invariant members.size == i and every j in 0..i {
      members[j].credits == shares[j]
        and fits(claimant.members[j], members[j])
        and is_fair(claimant.members[j], inner, members[j])
    }

    members.push(portion_of(member, inner, shares[i], bar))
  }

  prove members.map(member => member.credits) == shares
  Portion { credits, level: inner, members }
}

spec fn all_rounded(members: [Claimant], level: Level, bar: Int) -> Int {
  members.sum(member => rounded(member, level, bar))
}

spec fn run_out_at(members: [Claimant], level: Level, credits: Int, bar: Int) -> Bool {
  0 < bar <= level.weight
    and all_rounded(members, level, bar) <= credits <= all_rounded(members, level, bar - 1)
}

fn settle(members: [Claimant], level: Level, credits: Credits, bar: Int) -> List<Credits> {
  proved require run_out_at(members, level, credits, bar)
  claim result.size == members.size and result.sum() == credits
  claim are_settled(members, level, bar, result)
  claim every i, member in members {
    rounded(member, level, level.weight) <= result[i] <= rounded(member, level, 0)
  }

  prove every member in members {
    rounded(member, level, level.weight)
      <= rounded(member, level, bar)
      <= rounded(member, level, bar - 1)
      <= rounded(member, level, 0)
  } by {
    lower_bar_gives_more(member, level, 0, bar - 1)
    lower_bar_gives_more(member, level, bar - 1, bar)
    lower_bar_gives_more(member, level, bar, level.weight)
  }

  var shares = List<Credits>(), for_ties = credits - total_share(members, level, bar).whole
  for i, member in members {
    invariant shares.sum() + for_ties + all_rounded(members[i..], level, bar) == credits
    invariant for_ties >= 0
    invariant for_ties == 0 or every j in 0..i { shares[j] == rounded(members[j], level, bar - 1) }

    without_ties = share_of(member, level, bar).whole
    ties_won = min(for_ties, share_of(member, level, bar - 1).whole - without_ties)
    shares.push(without_ties + ties_won)
    for_ties -= ties_won
  }

  shares
}

// Bisects for the fraction at which the odd credits run out.
fn find_bar(members: [Claimant], level: Level, credits: Credits, outer_bar: Int) -> Int {
  proved require all_rounded(members, level, level.weight)
    <= credits
    <= all_rounded(members, level, 0)
  claim run_out_at(members, level, credits, result)

  // Only a group that ends full needs a bar of its own.
  if 0 < outer_bar <= level.weight
      and total_share(members, level, outer_bar).whole <= credits
      and credits <= total_share(members, level, outer_bar - 1).whole {
    return outer_bar
  }

  var low = 0, high = level.weight
  while high - low > 1 {
    middle = low + (high - low) / 2
    if total_share(members, level, middle).whole <= credits { high = middle } else { low = middle }
  }

  high
}

// `exact` is a numerator over the level's weight.
data Share { exact: i128, whole: Credits }

fn share_of(claimant: Claimant, level: Level, bar: Int) -> Share {
  claim result.exact == exact_share(claimant, level)
  claim result.whole == rounded(claimant, level, bar)

  full = Share { exact: i128(claimant.room) * level.weight, whole: claimant.room }
  if claimant.members.is_empty() {
    exact = i128(claimant.weight) * level.credits
    if exact >= full.exact { return full }
    return Share { exact, whole: Int(exact / level.weight) + Int(exact % level.weight > bar) }
  }

  inside = total_share(claimant.members, level, bar)
  if inside.exact >= full.exact { return full }
  Share { ..inside, whole: min(inside.whole, claimant.room) }
}

fn total_share(members: [Claimant], level: Level, bar: Int) -> Share {
  claim result.exact == members.sum(member => exact_share(member, level))
  claim result.whole == all_rounded(members, level, bar)

  var total = Share { exact: 0, whole: 0 }
  for member in members {
    share = share_of(member, level, bar)
    total.exact += share.exact
    total.whole += share.whole
  }

  total
}
