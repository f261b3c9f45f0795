// Finds the limit that held each project back from its whole request.
import ./account { Account }
import ./divide { Credits }
import ./rules { Recipient, Rules }

pub type Limit =
  | cap(owner: Text, credits: Credits)
  | cap_with_overflow(owner: Text, credits: Credits)  // some of what it let in went to a fund
  | no_weight(owner: Text)
  | share_of(sources: List<Text>)  // the pool and funds that reach it, which all ran out

// What the rules above a recipient mean for it. Each limit is the nearest of its kind.
data Upstream {
  sources: List<Text>,
  no_weight: Limit? = none,
  cap: Limit? = none,
  cap_with_overflow: Limit? = none,
}

// Has an entry for each project that got less than it asked for.
pub fn limits(rules: Rules, top: Account) -> Map<Text, Limit> {
  var funds_of = Map<Text, List<Text>>()
  for fund in rules.funds {
    for name, weight in fund.weights {
      if weight > 0 { funds_of.get_or_insert(name, []).push(fund.name) }
    }
  }

  var found = Map<Text, Limit>()
  find_limits(rules.top, top, Upstream { sources: [rules.top.name] }, funds_of, edit found)
  found
}

fn find_limits(
  recipient: Recipient,
  account: Account,
  above: Upstream,
  funds_of: Map<Text, List<Text>>,
  edit found: Map<Text, Limit>,
) {
  var here = copy above
  if recipient.cap is some(cap) {
    if account.award == cap { here.cap = :cap(recipient.name, cap) }
    if account.took_in_its_cap {
      here.cap_with_overflow = :cap_with_overflow(recipient.name, cap)
    }
  }

  // Whatever is shared by weight further up stops here, so it no longer matters what limited that.
  if recipient.weight == 0 {
    here = Upstream { sources: [], no_weight: :no_weight(recipient.name), cap: here.cap }
  }

  if funds_of.get(recipient.name) is some(funds) { here.sources.extend(funds) }

  if recipient.kind is :project(request) and account.award < request {
    found[recipient.name] = limit_of(recipient, account, here)
  }

  for i, member in recipient.members {
    find_limits(member, account.members[i], here, funds_of, edit found)
  }
}

fn limit_of(project: Recipient, account: Account, upstream: Upstream) -> Limit {
  if project.cap == account.award { return :cap(project.name, account.award) }
  if upstream.sources.is_empty() and upstream.no_weight is some(limit) { return limit }
  upstream.cap else upstream.cap_with_overflow else :share_of(upstream.sources)
}
