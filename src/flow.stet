// What it means to pour credits by the rules, for claims to use. None of this is built, and it
// shares no helper with the code that it describes.
import ./account { Account, Receipt }
import ./divide { Bid, fair_share, max_credits, total_room }
import ./history { Source }
import ./rules { Recipient }

// How much more a recipient's own request and cap allow.
pub spec fn allowance(recipient: Recipient, account: Account) -> Int {
  claim 0 <= result <= max_credits

  most = recipient.cap else max_credits
  max(
    0,
    (if recipient.kind is :project(request) { min(request, most) } else { most }) - account.award,
  )
}

// Only the rest of a floor is shared equally.
pub spec fn stated_weight(member: Recipient, source: Source) -> Int {
  if source is :rest_of_floor(_) { 1 } else { member.weight }
}

// The most that a recipient can use or send along overflow routes.
pub spec fn true_room(recipient: Recipient, account: Account, source: Source) -> Int {
  claim 0 <= result <= max_credits

  room_with(recipient, account, source, recipient.members.size)
}

// The same, if it had only its first `count` members.
pub spec fn room_with(recipient: Recipient, account: Account, source: Source, count: Int) -> Int {
  claim 0 <= result <= max_credits

  if source is :pool and recipient.overflow is not none { return max_credits }
  if recipient.kind is :project(_) { return allowance(recipient, account) }
  if not (0 < count <= min(recipient.members.size, account.members.size)) { return 0 }
  last = recipient.members[count - 1]
  in_last = if stated_weight(last, source) > 0 {
    room_with(last, account.members[count - 1], source, last.members.size)
  } else {
    0
  }

  min(room_with(recipient, account, source, count - 1) + in_last, allowance(recipient, account))
}

// Each member bids with the weight that the rules state, for as much as it has room for.
pub spec fn true_bids(group: Recipient, account: Account, source: Source) -> [Bid] {
  range_list(0, min(group.members.size, account.members.size)).map(i => Bid {
    weight: stated_weight(group.members[i], source),
    limit: true_room(group.members[i], account.members[i], source),
  })
}

// A recipient lets in all that it's allowed. A project keeps that, with a receipt that names the
// source, and a group pours each member's fair share into it.
pub spec fn is_poured(
  recipient: Recipient,
  before: Account,
  after: Account,
  offered: Int,
  source: Source,
) -> Bool {
  let_in = min(offered, allowance(recipient, before))
  if offered <= 0 { return after == before }
  if recipient.kind is :project(_) {
    return after.award == before.award + let_in
      and after.receipts
        == if let_in > 0 {
          before.receipts + [Receipt { source, credits: let_in }]
        } else {
          before.receipts
        }
  }

  bids = true_bids(recipient, before, source)
  before.members.size == recipient.members.size
    and after.members.size == recipient.members.size
    and after.award == after.members.sum(member => member.award)
    and every i in 0..recipient.members.size {
      is_poured(
        recipient.members[i],
        before.members[i],
        after.members[i],
        fair_share(let_in, bids, i),
        source,
      )
    }
}

// All that overflows into a fund, from a recipient or from inside it, when it's offered this share
// of the pool.
pub spec fn overflow_into(fund: Text, recipient: Recipient, account: Account, offered: Int) -> Int {
  if offered <= 0 { return 0 }
  let_in = min(offered, allowance(recipient, account))
  placed = if recipient.kind is :project(_) {
    let_in
  } else {
    min(let_in, total_room(true_bids(recipient, account, :pool)))
  }

  own = if recipient.overflow == fund { offered - placed } else { 0 }
  own + overflow_of_members(fund, recipient, account, let_in, recipient.members.size)
}

// The same, from the first `count` members of a group that shares out `let_in`.
pub spec fn overflow_of_members(
  fund: Text,
  group: Recipient,
  account: Account,
  let_in: Int,
  count: Int,
) -> Int {
  if not (0 < count <= min(group.members.size, account.members.size)) { return 0 }
  share = fair_share(let_in, true_bids(group, account, :pool), count - 1)
  overflow_of_members(fund, group, account, let_in, count - 1)
    + overflow_into(fund, group.members[count - 1], account.members[count - 1], share)
}

pub proof fn room_is_members_room(group: Recipient, account: Account, source: Source, count: Int) {
  require 0 <= count <= group.members.size == account.members.size and group.kind is not :project(_)
  claim if source is not :pool or group.overflow is none {
    room_with(group, account, source, count)
      == min(allowance(group, account), total_room(true_bids(group, account, source)[..count]))
  }

  if count > 0 { room_is_members_room(group, account, source, count - 1) }
}
