// Finds the caps that overflow used up, and that kept some of the pool's weighted shares out.
//
// A group isn't offered more than it has room for, so credits may have been turned away well above
// the cap that left no room for them.
import ./account { Account }
import ./divide { divide, max_credits }
import ./history { History, Sharing }
import ./rules { Recipient }

// Returns the caps' owners.
pub fn caps_that_kept_credits_out(top: Recipient, account: Account, history: History) -> Set<Text> {
  var sharings = Map<Text, read Sharing>(), found = Set<Text>()
  for step in history.steps {
    if step is :sharing(sharing) and sharing.purpose is :pouring(:pool) {
      sharings[sharing.sharer] = sharing
    }
  }

  _ = search(top, account, sharings, edit found)
  found
}

// Returns the caps that would be next to turn credits away, if the group were offered more.
fn search(
  group: Recipient,
  account: Account,
  sharings: Map<Text, read Sharing>,
  edit found: Set<Text>,
) -> List<Text> {
  sharing = sharings.get(group.name) else return []
  has_left_over = sharing.division.shares.sum() < sharing.credits
  var in_the_way = List<Text>()
  for i, member in group.members {
    inside = sharings.get(member.name) else continue
    caps = search(member, account.members[i], sharings, edit found)
    if caps.is_empty() { continue }

    // Only a member with a route takes more than it lets in.
    if has_left_over or sharing.division.shares[i] > inside.credits or would_get_more(sharing, i) {
      found.extend(caps)
    } else {
      in_the_way.append(caps)
    }
  }

  if account.overflowed_at_its_cap { [group.name] } else { in_the_way }
}

// Whether a bidder would get another whole credit if it had no limit. Nothing was left over.
fn would_get_more(sharing: Sharing, bidder: Size) -> Bool {
  bid = sharing.bidders[bidder].bid
  last = sharing.division.rounds.last() else panic("credits are only taken in a round")

  // Dividing again for each of many members is slow, and only close calls need it. The bidder gets
  // no more than its weight earns in the last round, and no less than if it had joined that round
  // with what it took.
  excess = i128(last.credits) * bid.weight - i128(bid.limit) * last.total_weight
  if excess <= 0 { return false }
  if excess >= last.total_weight + bid.weight { return true }

  var bids = sharing.bidders.map(each => each.bid)
  bids[bidder].limit = max_credits
  divide(sharing.credits, bids).shares[bidder] > bid.limit
}
