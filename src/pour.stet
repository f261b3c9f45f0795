// Pours credits into one recipient, and on down to the projects inside it.
import ./account { Account, Receipt, headroom, obeys }
import ./books { Books, is_accounted_for }
import ./divide { Bid, Credits, fair_share, max_credits, total_room }
import ./flow {
  is_poured, members_use_up_room, room_is_members_room, room_is_the_same, room_with, true_bids,
  true_room, uses_up_room,
}
import ./history { Bidder, Brim, Source }
import ./pool_flow {
  is_pool_poured, kept, kept_by_members, overflow_into, overflow_of_members, pool_stages_exist,
}
import ./reach {
  gains_add_up, no_true_room_is_no_room, only_gains, reaches_room, unchanged_only_gains,
}
import ./rules { Recipient }

spec fn follows_the_rules(
  recipient: Recipient,
  before: Account,
  after: Account,
  offered: Int,
  source: Source,
) -> Bool {
  if source is :pool { return is_pool_poured(recipient, before, after, offered) }
  is_poured(recipient, before, after, offered, source)
}

pub spec fn tree_size(recipient: Recipient) -> Int {
  claim result > 0

  1 + recipient.members.sum(member => tree_size(member))
}

// Returns the credits that the recipient neither used nor sent along an overflow route.
pub fn pour(
  recipient: Recipient,
  edit account: Account,
  offered: Credits,
  source: Source,
  edit books: Books,
) -> Credits {
  proved require obeys(recipient, account)

  // The rules. Requests and caps hold, and each award is the one that the README gives.
  claim obeys(recipient, account)
  claim follows_the_rules(recipient, old account, account, offered, source)

  // No credit is lost, and no award goes down, so a guarantee that's met stays met.
  claim is_accounted_for(offered - result, old account, account, old books, books)
  claim only_gains(recipient, old account, account)

  // Only the pool's weighted shares overflow, and each fund gets just what its routes carry.
  claim if source is not :pool { identical(books.unspent, old books.unspent) }
  claim if source is :pool {
    every fund: Text {
      books.held_by(fund)
        == (old books).held_by(fund) + overflow_into(fund, recipient, old account, offered)
    }
  }

  // The rest are stepping stones for the proofs. A recipient takes all of an offer that fits in its
  // room, so its group gets nothing back after dividing by room.
  claim offered - result == min(offered, true_room(recipient, old account, source))

  // What it keeps of the pool, and the room that's then left, settle how much a sender above it
  // shares again, and so how much overflows.
  claim if source is :pool {
    account.award == old account.award + kept(recipient, old account, offered)
  }

  claim uses_up_room(recipient, old account, account)

  // Without routes, an offer of all its room fills it. That's why no credit is sent on or left
  // unspent while a project could take it.
  claim if source is not :pool and offered >= true_room(recipient, old account, source) {
    account.award == max_credits or not reaches_room(recipient, account)
  }

  decreases (Int(source is :pool), tree_size(recipient), 1)

  proof unchanged_only_gains(recipient, account)
  proof pool_stages_exist(recipient, account, account, account, 0)
  if offered == 0 { return 0 }
  let_in = min(offered, headroom(recipient, account))
  var unused = offered - let_in
  if recipient.kind is :project(_) {
    account.award += let_in
    if let_in > 0 { account.receipts.push(Receipt { source, credits: let_in }) }
  } else {
    proof room_is_members_room(recipient, old account, source, recipient.members.size)
    unused += pour_into_members(recipient, edit account, let_in, source, edit books)
  }

  // Overflow from inside may have used up a cap, and so left room under it.
  route = open_route(recipient, source)
  spec shared = account
  proof room_is_the_same(recipient, account, :rest_of(recipient.name), recipient.members.size)
  proof no_true_room_is_no_room(recipient, account, :rest_of(recipient.name))
  if route is not none and unused > 0 and room(recipient, account, :rest_of(recipient.name)) > 0 {
    unused = pour(recipient, edit account, unused, :rest_of(recipient.name), edit books)
    proof gains_add_up(recipient, old account, shared, account)
  }

  prove if source is :pool { is_pool_poured(recipient, old account, account, offered) } by {
    pool_stages_exist(recipient, old account, shared, account, offered)
  }

  fund = route else return unused
  send_along_route(recipient, account, fund, unused, edit books)
  0
}

fn send_along_route(
  sender: Recipient,
  account: Account,
  fund: Str,
  credits: Credits,
  edit books: Books,
) {
  // Nobody sends credits along a route while a project inside them has room for them.
  proved require credits == 0 or account.award == max_credits or not reaches_room(sender, account)

  books.overflow(sender.name, fund, credits)
}

fn pour_into_members(
  group: Recipient,
  edit account: Account,
  offered: Credits,
  source: Source,
  edit books: Books,
) -> Credits {
  proved require obeys(group, account) and group.kind is not :project(_)
  proved require offered <= headroom(group, account)

  // These are the members' part of `pour`'s claims, in the same order.
  claim obeys(group, account)
  claim every i, member in group.members {
    share = fair_share(offered, true_bids(group, old account, source), i)
    follows_the_rules(member, (old account).members[i], account.members[i], share, source)
  }

  claim is_accounted_for(offered - result, old account, account, old books, books)
  claim only_gains(group, old account, account)
  claim if source is not :pool { identical(books.unspent, old books.unspent) }
  claim if source is :pool {
    every fund: Text {
      books.held_by(fund)
        == (old books).held_by(fund)
          + overflow_of_members(fund, group, old account, offered, group.members.size)
    }
  }

  claim offered - result == min(offered, total_room(true_bids(group, old account, source)))
  claim if source is :pool {
    account.award
      == old account.award + kept_by_members(group, old account, offered, group.members.size)
  }

  claim uses_up_room(group, old account, account)
  spec fills_all =
    source is not :pool and offered >= total_room(true_bids(group, old account, source))
  claim if fills_all and account.award < max_credits {
    every i, member in group.members {
      member.weight == 0 or not reaches_room(member, account.members[i])
    }
  }

  decreases (Int(source is :pool), tree_size(group), 0)

  shares =
    books.history.share(group.name, :pouring(source), offered, bidders(group, account, source))
  var unused = offered

  for i, member in group.members {
    invariant if source is :pool {
      account.award == old account.award + kept_by_members(group, old account, offered, i)
    }

    invariant unused == offered - shares[..i].sum()
    invariant obeys(group, account)

    invariant if fills_all and account.award < max_credits {
      every j in 0..i {
        group.members[j].weight == 0 or not reaches_room(group.members[j], account.members[j])
      }
    }

    invariant if source is :pool {
      every fund: Text {
        books.held_by(fund)
          == (old books).held_by(fund) + overflow_of_members(fund, group, old account, offered, i)
      }
    }

    invariant every j in i..group.members.size { account.members[j] == (old account).members[j] }

    invariant is_accounted_for(offered - unused, old account, account, old books, books)

    before = account.members[i].award
    unused -= shares[i] - pour(member, edit account.members[i], shares[i], source, edit books)
    account.award += account.members[i].award - before
  }

  prove uses_up_room(group, old account, account) by {
    members_use_up_room(group, old account, account)
  }

  unused
}

// Routes only carry weighted shares of the pool. A guarantee has to stay where it's paid, and a
// fund's credits could otherwise go around in a loop.
fn open_route(recipient: Recipient, source: Source) -> Str? {
  if source is :pool { recipient.overflow } else { none }
}

fn bidders(group: Recipient, account: Account, source: Source) -> List<Bidder> {
  proved require obeys(group, account)
  claim result.size == group.members.size
  claim result.map(bidder => bidder.bid) == true_bids(group, account, source)

  List.filled_by(group.members.size, i => bidder_for(group.members[i], account.members[i], source))
}

fn bidder_for(recipient: Recipient, account: Account, source: Source) -> Bidder {
  proved require obeys(recipient, account)
  claim result.bid.weight == recipient.weight
  claim result.bid.limit == true_room(recipient, account, source)

  limit = room(recipient, account, source)
  Bidder {
    name: recipient.name,
    bid: Bid { weight: recipient.weight, limit },
    brim: brim_at(recipient, account.award + limit, source),
  }
}

fn is_bottomless(recipient: Recipient, source: Source) -> Bool {
  if open_route(recipient, source) is not none { return true }
  recipient.cap is none
    and recipient.members.any(member => member.weight > 0 and is_bottomless(member, source))
}

pub fn brim_at(recipient: Recipient, award: Int, source: Source) -> Brim {
  if award >= max_credits and is_bottomless(recipient, source) { return :bottomless }
  if recipient.kind is :project(request) and award == request { return :request }
  if recipient.cap is some(cap) and award == cap { :cap } else { :members_full }
}

// The most that a pour into this recipient would use or send on. Knowing that in advance lets each
// group divide its credits just once, with nothing handed back from further down.
pub fn room(recipient: Recipient, account: Account, source: Source) -> Credits {
  proved require obeys(recipient, account)
  claim result == true_room(recipient, account, source)

  if open_route(recipient, source) is not none { return max_credits }
  own = headroom(recipient, account)
  if recipient.kind is :project(_) { return own }

  var total: Credits = 0
  for i, member in recipient.members {
    invariant total == room_with(recipient, account, source, i)

    if member.weight > 0 {
      total = min(total + room(member, account.members[i], source), own)
    }
  }

  total
}
