// Finds the limit that held each project back from its whole request.
import ./account { Account }
import ./deficits { Deficit }
import ./divide { Credits }
import ./rules { Recipient, Rules }
import ./selection { Selection }
import ./turns { Turn, Turns }

pub type Limit =
  | minimum(credits: Credits)  // it's left out
  | cap(owner: Text, credits: Credits)
  | cap_with_overflow(owner: Text, credits: Credits)  // some of what it let in went to a fund
  | no_weight(owner: Text)
  | share_of(sources: List<Text>)  // the pool and funds that reach it, which all ran out

data FullCap { limit: Limit, filled_in: Turn }

// What the rules above a recipient mean for it. Each limit is the nearest of its kind.
data Upstream {
  sources: List<Text>,
  last_chance: Turn = 0,  // the last turn of a source that reaches it and had any credits
  no_weight: Limit? = none,
  cap: FullCap? = none,
  cap_with_overflow: Limit? = none,
  is_shared_again: Bool = false,  // credits that were left at or above it were offered again
}

// Has an entry for each project that got less than it asked for.
pub fn limits(rules: Rules, selection: Selection) -> Map<Text, Limit> {
  allocation = selection.allocation
  var funds_of = Map<Text, List<Text>>()
  for fund in rules.funds {
    for name, weight in fund.weights {
      if weight > 0 { funds_of.get_or_insert(name, []).push(fund.name) }
    }
  }

  turns = Turns.new(rules, allocation)
  upstream = Upstream {
    sources: [rules.top.name],
    last_chance: turns.chance_from(:rest_of_pool) else 0,
  }

  var found = Map<Text, Limit>()
  find_limits(rules.top, allocation.top, upstream, funds_of, turns, selection.left_out, edit found)
  found
}

fn find_limits(
  recipient: Recipient,
  account: Account,
  above: Upstream,
  funds_of: Map<Text, List<Text>>,
  turns: Turns,
  left_out: Map<Text, Deficit>,
  edit found: Map<Text, Limit>,
) {
  if left_out.has(recipient.name) {
    found[recipient.name] = :minimum(recipient.minimum)
    return
  }

  var here = copy above
  if turns.has_shared_again(recipient.name) { here.is_shared_again = true }
  if recipient.cap is some(cap) {
    if account.award == cap {
      here.cap = FullCap {
        limit: :cap(recipient.name, cap),
        filled_in: turns.last_payment(account),
      }
    }

    // Any credits that were shared again got a second chance at the room that overflow left.
    if account.took_in_its_cap and not here.is_shared_again {
      here.cap_with_overflow = :cap_with_overflow(recipient.name, cap)
    }
  }

  // Whatever is shared by weight further up stops here, so it no longer matters what limited that.
  if recipient.weight == 0 {
    here = Upstream { sources: [], no_weight: :no_weight(recipient.name), cap: here.cap }
  }

  if funds_of.get(recipient.name) is some(funds) {
    here.sources.extend(funds)
    for fund in funds {
      if turns.chance_from(:fund(fund)) is some(turn) {
        here.last_chance = max(here.last_chance, turn)
      }
    }
  }

  if recipient.kind is :project(request) and account.award < request {
    found[recipient.name] = limit_of(recipient, account, here)
  }

  for i, member in recipient.members {
    find_limits(member, account.members[i], here, funds_of, turns, left_out, edit found)
  }
}

fn limit_of(project: Recipient, account: Account, upstream: Upstream) -> Limit {
  if project.cap == account.award { return :cap(project.name, account.award) }
  if upstream.sources.is_empty() and upstream.no_weight is some(limit) { return limit }

  // A cap that filled after the project's last chance cost it nothing, and any further up filled no
  // sooner.
  if upstream.cap is some(cap) and cap.filled_in <= upstream.last_chance { return cap.limit }
  upstream.cap_with_overflow else :share_of(upstream.sources)
}
