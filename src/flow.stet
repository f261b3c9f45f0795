// What it means to pour credits by the rules, for claims to use. None of this is built, and it
// shares no helper with the code that it describes.
import ./account { Account, Receipt, obeys }
import ./divide { Bid, fair_share, max_credits, total_room }
import ./history { Source }
import ./rules { Recipient }

// How much more a recipient's own request and cap allow.
pub spec fn allowance(recipient: Recipient, account: Account) -> Int {
  claim 0 <= result <= max_credits

  most = recipient.cap else max_credits
  max(
    0,
    (if recipient.kind is :project(request) { min(request, most) } else { most }) - account.award,
  )
}

// The most that a recipient can use or send along overflow routes.
pub spec fn true_room(recipient: Recipient, account: Account, source: Source) -> Int {
  claim 0 <= result <= max_credits

  room_with(recipient, account, source, recipient.members.size)
}

// The same, if it had only its first `count` members.
pub spec fn room_with(recipient: Recipient, account: Account, source: Source, count: Int) -> Int {
  claim 0 <= result <= max_credits

  if source is :pool and recipient.overflow is not none { return max_credits }
  if recipient.kind is :project(_) { return allowance(recipient, account) }
  if not (0 < count <= min(recipient.members.size, account.members.size)) { return 0 }
  last = recipient.members[count - 1]
  in_last = if last.weight > 0 {
    room_with(last, account.members[count - 1], source, last.members.size)
  } else {
    0
  }

  min(room_with(recipient, account, source, count - 1) + in_last, allowance(recipient, account))
}

// The most that a recipient can use, without routes.
pub spec fn room_to_use(recipient: Recipient, account: Account) -> Int {
  true_room(recipient, account, :rest_of_pool)
}

// That room went down by just what the recipient gained.
pub spec fn uses_up_room(recipient: Recipient, before: Account, after: Account) -> Bool {
  room_to_use(recipient, after) + after.award == room_to_use(recipient, before) + before.award
}

// Each member bids with the weight that the rules state, for as much as it has room for.
pub spec fn true_bids(group: Recipient, account: Account, source: Source) -> [Bid] {
  range_list(0, min(group.members.size, account.members.size)).map(i => Bid {
    weight: group.members[i].weight,
    limit: true_room(group.members[i], account.members[i], source),
  })
}

// A recipient lets in all that it's allowed. A project keeps that, with a receipt that names the
// source, and a group pours each member's fair share into it.
pub spec fn is_poured(
  recipient: Recipient,
  before: Account,
  after: Account,
  offered: Int,
  source: Source,
) -> Bool {
  let_in = min(offered, allowance(recipient, before))
  if offered <= 0 { return after == before }
  if recipient.kind is :project(_) {
    return after.award == before.award + let_in
      and after.receipts
        == if let_in > 0 {
          before.receipts + [Receipt { source, credits: let_in }]
        } else {
          before.receipts
        }
  }

  bids = true_bids(recipient, before, source)
  before.members.size == recipient.members.size
    and after.members.size == recipient.members.size
    and after.award == after.members.sum(member => member.award)
    and every i in 0..recipient.members.size {
      is_poured(
        recipient.members[i],
        before.members[i],
        after.members[i],
        fair_share(let_in, bids, i),
        source,
      )
    }
}

// Credits are only offered again if someone has room for them.
pub spec fn is_rest_poured(
  recipient: Recipient,
  before: Account,
  after: Account,
  credits: Int,
  source: Source,
) -> Bool {
  if true_room(recipient, before, source) == 0 { return after == before }
  is_poured(recipient, before, after, credits, source)
}

pub proof fn room_is_members_room(group: Recipient, account: Account, source: Source, count: Int) {
  require 0 <= count <= group.members.size == account.members.size and group.kind is not :project(_)
  claim if source is not :pool or group.overflow is none {
    room_with(group, account, source, count)
      == min(allowance(group, account), total_room(true_bids(group, account, source)[..count]))
  }

  if count > 0 { room_is_members_room(group, account, source, count - 1) }
}

pub proof fn room_is_the_same(recipient: Recipient, account: Account, source: Source, count: Int) {
  require source is not :pool
  claim room_with(recipient, account, source, count)
    == room_with(recipient, account, :rest_of_pool, count)

  if 0 < count <= min(recipient.members.size, account.members.size) {
    last = recipient.members[count - 1]
    room_is_the_same(recipient, account, source, count - 1)
    room_is_the_same(last, account.members[count - 1], source, last.members.size)
  }
}

pub proof fn members_use_up_room(group: Recipient, before: Account, after: Account) {
  require obeys(group, before) and obeys(group, after) and group.kind is not :project(_)
  require every i, member in group.members {
    uses_up_room(member, before.members[i], after.members[i])
      and (member.weight > 0 or after.members[i].award == before.members[i].award)
  }

  claim uses_up_room(group, before, after)

  room_is_members_room(group, before, :rest_of_pool, group.members.size)
  room_is_members_room(group, after, :rest_of_pool, group.members.size)
  prove total_room(true_bids(group, after, :rest_of_pool))
      + after.members.sum(member => member.award)
    == total_room(true_bids(group, before, :rest_of_pool))
      + before.members.sum(member => member.award)
}
