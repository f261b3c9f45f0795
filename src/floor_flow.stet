// What it means to share the rest of a floor, for claims to use. None of this is built.
part proofs/floor_flow

import ./account { Account }
import ./divide { Bid, fair_share, total_room }
import ./flow { allowance, is_poured, true_bids }
import ./guarantees { least, most }
import ./history { Completion, Source }
import ./provenance { enters_at, pour_keeps_to_paths, reaches_member, still_keeps }
import ./reach { only_gains }
import ./rules { Fund, Recipient }

// For each of the last two steps, the account that it starts from and its members' own steps.
spec data FloorSteps { second: FloorStep, third: FloorStep }
spec data FloorStep { start: Account, members: List<FloorSteps> }

pub spec fn is_floor_poured(
  recipient: Recipient,
  before: Account,
  after: Account,
  offered: Int,
  owner: Text,
) -> Bool {
  any steps: FloorSteps {
    is_poured_in(steps, recipient, before, after, offered, owner)
  }
}

// The README's three steps, each of which shares what the one before it left.
spec fn is_poured_in(
  steps: FloorSteps,
  recipient: Recipient,
  before: Account,
  after: Account,
  offered: Int,
  owner: Text,
) -> Bool {
  goal = before.award + offered
  is_poured(recipient, before, steps.second.start, offered, :floor(owner))
    and is_completed_in(steps.second, recipient, steps.third.start, goal, owner, :by_weight)
    and is_completed_in(steps.third, recipient, after, goal, owner, :equally)
}

// Each member gets its fair share of what the group lacks of its goal, and shares that by all three
// steps.
spec fn is_completed_in(
  step: FloorStep,
  group: Recipient,
  after: Account,
  goal: Int,
  owner: Text,
  how: Completion,
) -> Bool {
  before = step.start
  bids = completing_bids(group, before, how)
  if goal <= before.award or total_room(bids) == 0 { return after == before }
  before.members.size == after.members.size == step.members.size == group.members.size
    and after.award == after.members.sum(member => member.award)
    and every i in 0..group.members.size {
      share = fair_share(goal - before.award, bids, i)
      is_poured_in(
        step.members[i],
        group.members[i],
        before.members[i],
        after.members[i],
        share,
        owner,
      )
    }
}

// Each member bids for all that its requests and caps allow, whatever the weights inside it.
pub spec fn completing_bids(group: Recipient, account: Account, how: Completion) -> [Bid] {
  range_list(0, min(group.members.size, account.members.size)).map(i => Bid {
    weight: match how {
      :by_weight => group.members[i].weight
      :equally => if group.members[i].weight == 0 { 1 } else { 0 }
    },
    limit: max(0, most(group.members[i]) - account.members[i].award),
  })
}

// At every depth, a member of weight 0 has no more than its own floors need, unless all its
// neighbors with weight are full.
pub spec fn puts_weights_first(group: Recipient, account: Account) -> Bool {
  account.members.size == group.members.size and every i, member in group.members {
    puts_weights_first(member, account.members[i])
      and (member.weight > 0
        or account.members[i].award <= least(member)
        or are_weighted_full(group, account))
  }
}

pub spec fn are_weighted_full(group: Recipient, account: Account) -> Bool {
  account.members.size == group.members.size and every i, member in group.members {
    member.weight == 0 or account.members[i].award >= most(member)
  }
}
