// Decides which caps are blamed though their groups ended the pool's turn below them. That takes
// three things:
// - Overflow used the cap up.
// - It kept some of the pool's weighted shares out. A group isn't offered more than it has room
//   for, so those may have been turned away well above the cap that left no room for them.
// - Nobody at or above it shared their rest again, which is a second chance at the room under it.
import ./account { Account }
import ./allocate { Allocation }
import ./divide { divide, max_credits }
import ./history { Sharing, Source }
import ./rules { Recipient }

// How the pool's weighted shares were poured. Both go by the name of whoever shared.
data PoolShares { sharings: Map<Text, read Sharing>, shared_again: Set<Text> }

// The owners of the caps at or inside a group that overflow used up.
data UsedUpCaps {
  kept_credits_out: List<Text> = [],
  next_in_the_way: List<Text> = [],  // these would keep credits out if the group were offered more
}

// Returns the caps' owners.
pub fn caps_that_kept_credits_out(top: Recipient, allocation: Allocation) -> Set<Text> {
  var pool = PoolShares { sharings: Map(), shared_again: Set() }
  for step in allocation.books.history.steps {
    :sharing(sharing) = step else continue
    if sharing.purpose is :pouring(:pool) { pool.sharings[sharing.sharer] = sharing }
    if sharing.purpose is :pouring(:rest_of(sender)) { pool.shared_again.add(sender) }
  }

  if allocation.rest_of_pool > 0 { pool.shared_again.add(top.name) }
  Set.of(used_up_caps(top, allocation.top, pool).kept_credits_out)
}

fn used_up_caps(group: Recipient, account: Account, pool: PoolShares) -> UsedUpCaps {
  var caps = UsedUpCaps {}
  if pool.shared_again.has(group.name) { return caps }
  sharing = pool.sharings.get(group.name) else return caps
  has_left_over = sharing.division.shares.sum() < sharing.credits
  for i, member in group.members {
    let_in = pool.sharings.get(member.name)?.credits else continue
    inside = used_up_caps(member, account.members[i], pool)
    caps.kept_credits_out.append(inside.kept_credits_out)
    if inside.next_in_the_way.is_empty() { continue }

    // Only a member with a route takes more than it lets in.
    if has_left_over or sharing.division.shares[i] > let_in or would_get_more(sharing, i) {
      caps.kept_credits_out.append(inside.next_in_the_way)
    } else {
      caps.next_in_the_way.append(inside.next_in_the_way)
    }
  }

  // More credits would meet the group's own cap before any inside it.
  if is_used_up(group, account, sharing.credits) { caps.next_in_the_way = [group.name] }
  caps
}

// The group let in as much of the pool as the floors had left room for under its cap, and kept
// less.
fn is_used_up(group: Recipient, account: Account, let_in: Int) -> Bool {
  cap = group.cap else return false
  received(account, source => source is :floor(_)) + let_in == cap
    and received(account, source => source is :pool | :rest_of(_)) < let_in
}

fn received(account: Account, counts: fn(Source) -> Bool) -> Int {
  account.receipts.sum(receipt => if counts(receipt.source) { Int(receipt.credits) } else { 0 })
    + account.members.sum(member => received(member, counts))
}

// Whether a bidder would get another whole credit if it had no limit. Nothing was left over.
fn would_get_more(sharing: Sharing, bidder: Size) -> Bool {
  bid = sharing.bidders[bidder].bid
  last = sharing.division.rounds.last() else panic("credits are only taken in a round")

  // Dividing again for each of many members is slow, and only close calls need it. The bidder gets
  // no more than its weight earns in the last round, and no less than if it had joined that round
  // with what it took.
  excess = i128(last.credits) * bid.weight - i128(bid.limit) * last.total_weight
  if excess <= 0 { return false }
  if excess >= last.total_weight + bid.weight { return true }

  var bids = sharing.bidders.map(each => each.bid)
  bids[bidder].limit = max_credits
  divide(sharing.credits, bids).shares[bidder] > bid.limit
}
