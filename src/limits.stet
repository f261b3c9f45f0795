// Finds the limit that held each project back from its whole request.
import ./account { Account }
import ./deficits { Deficit }
import ./divide { Credits }
import ./kept_out { caps_that_kept_credits_out }
import ./rules { Recipient, Rules, pool_name }
import ./selection { Selection }
import ./turns { Turn, Turns }

pub type Limit =
  | minimum(credits: Credits)  // it's left out
  | cap(owner: Text, credits: Credits)
  | cap_with_overflow(owner: Text, credits: Credits)  // some of what it let in went to a fund
  | no_weight(owner: Text)
  | share_of(sources: List<Text>)  // the pool and funds that reach it, which all ran out

data FullCap { limit: Limit, filled_in: Turn }

// What the rules above a recipient mean for it. Each limit is the nearest of its kind.
data Upstream {
  sources: List<Text>,
  last_chance: Turn? = none,  // the last turn of a source that reaches it, other than an empty fund
  no_weight: Limit? = none,
  cap: FullCap? = none,
  cap_with_overflow: Limit? = none,
}

// What's known of the whole term.
data Facts {
  funds_of: Map<Text, List<Text>>,
  turns: Turns,
  left_out: read Map<Text, Deficit>,
  unmet_floors: Set<Text>,      // by owner
  kept_credits_out: Set<Text>,  // the owners of caps that did so, and that overflow used up
}

// Has an entry for each project that got less than it asked for.
pub fn limits(rules: Rules, selection: Selection) -> Map<Text, Limit> {
  allocation = selection.allocation
  var funds_of = Map<Text, List<Text>>()
  for fund in rules.funds {
    for name, weight in fund.weights {
      if weight > 0 { funds_of.get_or_insert(name, []).push(fund.name) }
    }
  }

  facts = Facts {
    funds_of,
    turns: Turns.new(rules, allocation),
    left_out: selection.left_out,
    unmet_floors: Set.of(allocation.shortfalls.map(shortfall => shortfall.name)),
    kept_credits_out: caps_that_kept_credits_out(rules.top, allocation),
  }

  upstream = Upstream {
    sources: [rules.top.name],
    last_chance: facts.turns.chance_from(:rest_of_pool) else 0,
  }

  var found = Map<Text, Limit>()
  find_limits(rules.top, allocation.top, upstream, facts, edit found)
  found
}

fn find_limits(
  recipient: Recipient,
  account: Account,
  above: Upstream,
  facts: Facts,
  edit found: Map<Text, Limit>,
) {
  if facts.left_out.has(recipient.name) {
    found[recipient.name] = :minimum(recipient.minimum)
    return
  }

  turns = facts.turns
  var here = copy above
  if recipient.cap is some(cap) {
    if account.award == cap {
      here.cap = FullCap {
        limit: :cap(recipient.name, cap),
        filled_in: turns.last_payment(account),
      }
    }

    if facts.kept_credits_out.has(recipient.name) {
      here.cap_with_overflow = :cap_with_overflow(recipient.name, cap)
    }
  }

  // Whatever is shared by weight further up stops here, so it no longer matters what limited that.
  if recipient.weight == 0 {
    here = Upstream { sources: [], no_weight: :no_weight(recipient.name), cap: here.cap }
  }

  if facts.funds_of.get(recipient.name) is some(funds) {
    here.sources.extend(funds)
    for fund in funds {
      if turns.chance_from(:fund(fund)) is some(turn) {
        here.last_chance = max(here.last_chance else turn, turn)
      }
    }
  }

  if recipient.kind is :project(request) and account.award < request {
    found[recipient.name] = limit_of(recipient, account, here, facts.unmet_floors)
  }

  for i, member in recipient.members {
    find_limits(member, account.members[i], here, facts, edit found)
  }
}

fn limit_of(
  project: Recipient,
  account: Account,
  upstream: Upstream,
  unmet_floors: Set<Text>,
) -> Limit {
  if project.cap == account.award { return :cap(project.name, account.award) }

  // Floors come from the pool whatever the weights, so only a cap or the pool can cut one.
  if unmet_floors.has(project.name)
      or account.receipts.any(paid => paid.source is :floor(owner) and unmet_floors.has(owner)) {
    if upstream.cap is some(cap) { return cap.limit }
    return :share_of([pool_name] + upstream.sources.filter(name => name != pool_name))
  }

  if upstream.sources.is_empty() and upstream.no_weight is some(limit) { return limit }
  last_chance = upstream.last_chance else return :share_of(upstream.sources)

  // A cap that filled after the project's last chance cost it nothing, and any further up filled no
  // sooner.
  if upstream.cap is some(cap) and cap.filled_in <= last_chance { return cap.limit }
  upstream.cap_with_overflow else :share_of(upstream.sources)
}
