// Finds the exact shares of a fund's recipients, within their room and every cap above them.
//
// Everyone's share rises with one level, in proportion to their weight, until they or a group that
// they're in is full.
part proofs/levels

import ./divide { Credits, Weight }
import ./history { Brim }

// One of a fund's recipients, or a group whose `members` lead to some. A group has the total of
// their weights, and of their room as far as its cap allows.
pub data Claimant {
  name: Text,
  position: Size,  // among the members of its group in the rules
  weight: Weight,
  room: Credits,
  brim: Brim,
  members: List<Claimant> = [],
}

// So many credits for so much weight.
pub data Level { credits: Credits, weight: Int } where weight > 0

// A level that's high enough would fill the claimant.
pub spec fn can_fill(claimant: Claimant) -> Bool {
  if claimant.members.is_empty() { return claimant.weight > 0 or claimant.room == 0 }
  claimant.room <= claimant.members.sum(member => member.room)
    and every member in claimant.members { can_fill(member) }
}

// What a claimant would take but for its own room. Exact amounts are numerators over the level's
// weight.
pub spec fn exact_offer(claimant: Claimant, level: Level) -> Int {
  claim result >= 0 and (if level.credits == 0 { result == 0 })

  if claimant.members.is_empty() { return claimant.weight * level.credits }
  claimant.members.sum(member => min(exact_offer(member, level), member.room * level.weight))
}

pub spec fn exact_share(claimant: Claimant, level: Level) -> Int {
  min(exact_offer(claimant, level), claimant.room * level.weight)
}

// Those who are full have taken `credits`, and the others have `weight` between them.
data Demand { credits: Credits, weight: Weight }

spec fn Demand.at(self, level: Level) -> Int { @credits * level.weight + @weight * level.credits }

fn Demand.reaches(self, credits: Credits, level: Level) -> Bool {
  claim result == (@at(level) >= credits * level.weight)

  i128(@weight) * level.credits >= i128(credits - @credits) * level.weight
}

fn Claimant.demand(self, level: Level) -> Demand {
  proved require can_fill(self)
  claim result.at(level) == exact_offer(self, level)
  claim every other: Level { exact_offer(self, other) <= result.at(other) }
  claim result.weight > 0 or result.credits >= @room

  if @members.is_empty() { return Demand { credits: 0, weight: @weight } }
  var total = Demand { credits: 0, weight: 0 }
  for i, member in @members {
    invariant total.at(level) == @members[..i].sum(each => exact_share(each, level))
    invariant every other: Level {
      @members[..i].sum(each => exact_share(each, other)) <= total.at(other)
    }

    invariant total.weight > 0 or total.credits >= @members[..i].sum(each => each.room)

    demand = member.demand(level)
    if demand.reaches(member.room, level) {
      total.credits += member.room
    } else {
      total.credits += demand.credits
      total.weight += demand.weight
    }
  }

  total
}

pub fn Claimant.is_full_at(self, level: Level) -> Bool {
  proved require can_fill(self)
  claim result == (exact_offer(self, level) >= @room * level.weight)

  @demand(level).reaches(@room, level)
}

// The level at which the exact shares inside the claimant add up to these credits.
pub fn Claimant.level_for(self, credits: Credits) -> Level {
  proved require can_fill(self) and credits <= @room
  claim terminates
  claim exact_offer(self, result) == credits * result.weight

  var level = Level { credits: 0, weight: 1 }
  var demand = @demand(level)
  while not demand.reaches(credits, level) {
    // A demand never counts less than would really be taken, so no step overshoots.
    invariant demand.at(level) == exact_offer(self, level) <= credits * level.weight
    invariant every other: Level { exact_offer(self, other) <= demand.at(other) }
    decreases if demand.at(level) < credits * level.weight { demand.weight + 1 } else { 0 }

    spec last_level = level
    spec last_demand = demand
    level = Level { credits: credits - demand.credits, weight: demand.weight }
    demand = @demand(level)
    proof someone_else_fills(credits, last_demand, last_level, demand, level)
  }

  level
}
