// Finds the limit that held each project back from its whole request.
import ./account { Account }
import ./deficits { Deficit }
import ./divide { Credits }
import ./kept_out { caps_that_kept_credits_out }
import ./rules { Recipient, Rules, pool_name }
import ./selection { Selection }
import ./turns { Turn, Turns, pool_turn }

pub type Limit =
  | minimum(credits: Credits)  // it's left out
  | cap(owner: Text, credits: Credits)
  | small_pool(funds: List<Text>)  // the pool cut its floor, and these funds reach it too
  | no_weight(owner: Text)
  | empty_funds(funds: List<Text>)  // its only sources, which collected nothing
  | cap_with_overflow(owner: Text, credits: Credits)  // some of what it let in went to a fund
  | share_of(sources: List<Text>)  // the pool and funds that reach it, which all ran out

// The pool or a fund, with the last turn in which it was poured. An empty fund has none.
data Supply { name: Str, last_turn: Turn? }

// What's known of the whole term.
data Facts {
  funds_of: Map<Text, List<Supply>>,  // by recipient
  turns: Turns,
  left_out: read Map<Text, Deficit>,
  unmet_floors: Set<Text>,      // by owner
  kept_credits_out: Set<Text>,  // the owners of caps that did so, and that overflow used up
}

data FullCap { limit: Limit, filled_in: Turn }

// What lies on the way down to a recipient. Each limit is the nearest of its kind.
data Upstream {
  supplies: List<Supply>,  // those that reach it
  no_weight: Limit? = none,
  full_cap: FullCap? = none,
  cap_with_overflow: Limit? = none,
}

// Has an entry for each project that got less than it asked for.
pub fn limits(rules: Rules, selection: Selection) -> Map<Text, Limit> {
  facts = Facts.new(rules, selection)
  pool = Supply {
    name: pool_name,
    last_turn: facts.turns.chance_from(:rest_of_pool) else pool_turn,
  }

  var found = Map<Text, Limit>()
  find_limits(rules.top, selection.allocation.top, Upstream { supplies: [pool] }, facts, edit found)
  found
}

// The first limit that applies, in the order that NOTES.md gives.
fn limit_of(project: Recipient, account: Account, upstream: Upstream, facts: Facts) -> Limit {
  if facts.left_out.has(project.name) { return :minimum(project.minimum) }
  if project.cap == account.award { return :cap(project.name, account.award) }
  if facts.has_cut_floor(project, account) { return upstream.whatever_cut_the_floor() }
  upstream.weight_that_cuts_it_off()
    else upstream.only_empty_funds()
    else upstream.cap_that_filled_in_time()
    else upstream.cap_that_kept_the_pool_out()
    else :share_of(upstream.source_names())
}

// Its own floor is unmet, or a group's that paid it anything.
fn Facts.has_cut_floor(self, project: Recipient, account: Account) -> Bool {
  @unmet_floors.has(project.name)
    or account.receipts.any(paid => paid.source is :floor(owner) and @unmet_floors.has(owner))
}

// Floors come from the pool whatever the weights, so only a cap or the pool can cut one.
fn Upstream.whatever_cut_the_floor(self) -> Limit {
  @full_cap?.limit else :small_pool(@source_names().filter(name => name != pool_name))
}

fn Upstream.weight_that_cuts_it_off(self) -> Limit? {
  if @supplies.is_empty() { @no_weight } else { none }
}

// No credits were on their way, so no cap above can have stopped any.
fn Upstream.only_empty_funds(self) -> Limit? {
  if @supplies.all(supply => supply.last_turn is none) {
    :empty_funds(@source_names())
  } else {
    none
  }
}

// A cap that filled after the project's last chance of credits cost it nothing, and any further up
// filled no sooner.
fn Upstream.cap_that_filled_in_time(self) -> Limit? {
  cap = try @full_cap
  is_in_time = @supplies.any(supply => supply.last_turn is some(turn) and cap.filled_in <= turn)
  if is_in_time { cap.limit } else { none }
}

// Overflow only uses up a cap for the pool's weighted shares, which never pass a weight of 0.
fn Upstream.cap_that_kept_the_pool_out(self) -> Limit? {
  if @no_weight is none { @cap_with_overflow } else { none }
}

fn Upstream.source_names(self) -> List<Text> { @supplies.map(supply => copy supply.name) }

fn find_limits(
  recipient: Recipient,
  account: Account,
  above: Upstream,
  facts: Facts,
  edit found: Map<Text, Limit>,
) {
  upstream = Upstream {
    supplies: facts.supplies_to(recipient, above.supplies),
    no_weight: if recipient.weight == 0 { :no_weight(recipient.name) } else { above.no_weight },
    full_cap: facts.full_cap_on(recipient, account) else above.full_cap,
    cap_with_overflow: facts.cap_with_overflow_on(recipient) else above.cap_with_overflow,
  }

  if recipient.kind is :project(request) and account.award < request {
    found[recipient.name] = limit_of(recipient, account, upstream, facts)
  }

  for i, member in recipient.members {
    find_limits(member, account.members[i], upstream, facts, edit found)
  }
}

// A weight of 0 stops whatever is shared further up, but not a fund that names the recipient.
fn Facts.supplies_to(self, recipient: Recipient, from_above: [Supply]) -> List<Supply> {
  var supplies = List<Supply>()
  if recipient.weight > 0 { supplies.extend(from_above) }
  if @funds_of.get(recipient.name) is some(funds) { supplies.extend(funds) }
  supplies
}

fn Facts.full_cap_on(self, recipient: Recipient, account: Account) -> FullCap? {
  if recipient.cap != account.award { return none }
  FullCap { limit: :cap(recipient.name, account.award), filled_in: @turns.last_payment(account) }
}

fn Facts.cap_with_overflow_on(self, recipient: Recipient) -> Limit? {
  cap = try recipient.cap
  if @kept_credits_out.has(recipient.name) { :cap_with_overflow(recipient.name, cap) } else { none }
}

fn Facts.new(rules: Rules, selection: Selection) -> Facts {
  allocation = selection.allocation
  turns = Turns.new(rules, allocation)
  var funds_of = Map<Text, List<Supply>>()
  for fund in rules.funds {
    supply = Supply { name: fund.name, last_turn: turns.chance_from(:fund(fund.name)) }
    for name, weight in fund.weights {
      if weight > 0 { funds_of.get_or_insert(name, []).push(supply) }
    }
  }

  Facts {
    funds_of,
    turns,
    left_out: selection.left_out,
    unmet_floors: Set.of(allocation.shortfalls.map(shortfall => shortfall.name)),
    kept_credits_out: caps_that_kept_credits_out(rules.top, allocation),
  }
}
