// A slow model of how the README says that a term's credits are poured. It calls none of the
// program's code, so that one slip can't change both.

// The largest number that the rules may have.
pub const largest = 1_000_000_000_000_000_000

pub data TagFloor { tag: Int, credits: Int }
pub type Amount = credits(Int) | percent(Int)

// Node 0 is the pool, and each other is named n and its index. Funds are f0, f1 and so on, and tags
// are t0, t1 and t2.
pub data Node {
  parent: Int,
  request: Int?,
  weight: Int = 1,
  floor: Int = 0,
  cap: Int? = none,
  route: Int?,
  fund_weights: List<Int?> = [],
  tags: List<Int> = [],
  tag_floors: List<TagFloor> = [],
  minimum: Amount? = none,  // a project's setting, or a block's line
}

// `fund_routes` has an entry for each fund.
pub data Term {
  pool: Int,
  fund_routes: List<Int?>,
  budgets: Map<Int, Int> = Map(),  // by fund
  nodes: List<Node>,
}

pub fn name_of(node: Int) -> Text {
  if node == 0 { "pool" } else { "n{node}" }
}

pub fn Term.indexes(self) -> List<Int> { List.filled_by(@nodes.size, i => i) }

pub fn Term.projects(self) -> List<Int> { @indexes().filter(i => @nodes[i].request is not none) }

pub fn Term.funds(self) -> List<Int> { List.filled_by(@fund_routes.size, fund => fund) }

// A node, and then all that it's inside.
pub fn Term.path(self, node: Int) -> List<Int> {
  var path = List<Int>(), at = node
  while at >= 0 {
    path.push(at)
    at = @nodes[at].parent
  }

  path
}

pub fn Term.members(self, node: Int) -> List<Int> {
  @indexes().filter(i => @nodes[i].parent == node)
}

pub fn Term.asked(self, node: Int) -> Int {
  @indexes().filter(i => @path(i).has(node)).sum(i => @nodes[i].request else 0)
}

pub fn Term.keyword(self, node: Int) -> Str {
  if @nodes[node].request is not none { return "project" }
  if node % 3 == 0 { "faculty" } else { "group" }
}

pub fn times(a: Int, b: Int) -> i128 { i128(a) * b }

// Raises the level until one bidder is full, sets that one aside and starts again. The odd credits
// then go out one at a time.
fn share(amount: Int, weights: [Int], limits: [Int]) -> List<Int> {
  total = weights.sum()
  if total == 0 { return List.filled(weights.size, 0) }
  for i, weight in weights {
    if weight > 0 and times(limits[i], total) <= times(amount, weight) {
      var others = copy weights
      others[i] = 0
      var rest = share(amount - limits[i], others, limits)
      rest[i] = limits[i]
      return rest
    }
  }

  var shares = weights.map(weight => Int(times(amount, weight) / total))
  while shares.sum() < amount {
    owed = List.filled_by(weights.size, i => times(amount, weights[i]) - times(shares[i], total))
    var best = 0
    for i in 0..owed.size {
      if owed[i] > owed[best] { best = i }
    }

    shares[best] += 1
  }

  shares
}

type Manner = by_weight | past_any_weight | with_routes

// More room than any pool could fill.
const plenty = 3 * largest

// The credits that are being poured. `start` is the node that they were first poured into.
pub type Stream =
  | floor(start: Int)
  | pool
  | rest_of(start: Int)
  | fund(fund: Int, start: Int)
  | rest_of_pool

pub data Payment { project: Int, credits: Int, stream: Stream }
pub data Spill { from: Text, fund: Int, credits: Int }

// One node's part in a sharing. `had` is its award beforehand, and `stopped_by` is the group whose
// cap kept an odd credit from it.
pub data Part {
  node: Int,
  had: Int,
  weight: Int,
  limit: Int,
  stopped_by: Int? = none,
  share: Int = 0,
}

pub type Occasion =
  | guarantees(node: Int)
  | pouring(node: Int, Stream)
  | completing_by_weight(node: Int, owner: Int)
  | completing_equally(node: Int, owner: Int)
  | fund(Int)
  | filling_cap(node: Int, fund: Int)

pub data Sharing { occasion: Occasion, credits: Int, parts: List<Part> }
pub type Event = sharing(Sharing) | spill(Spill)

// `awards` has each project's award, and 0 for a group. `left_over` is what each fund's recipients
// couldn't take. The fields that begin with `after_` have the awards as they stood along the way.
pub data Outcome {
  awards: List<Int>,
  funds: List<Int>,
  left_over: List<Int>,
  left_in_pool: Int,
  set_aside: List<Int> = [],
  payments: List<Payment> = [],
  events: List<Event> = [],
  after_floors: List<Int> = [],
  after_pool: List<Int> = [],
  after_funds: Map<Text, List<Int>> = Map(),  // only those that had credits
  has_rest_of_pool: Bool = false,
}

fn Outcome.spill(edit self, from: Str, fund: Int, credits: Int) {
  @funds[fund] += credits
  if credits > 0 { @events.push(:spill(Spill { from, fund, credits })) }
}

pub fn Outcome.spills_into(self, fund: Int) -> List<Spill> {
  @events.filter_map(event => if event is :spill(spill) and spill.fund == fund {
    copy spill
  } else {
    none
  })
}

// How much of the pool's weighted shares a group let in, counting what then overflowed.
pub fn Outcome.let_in(self, group: Int) -> Int {
  @events.sum(event => {
    :sharing(sharing) = event else return 0
    if sharing.occasion == :pouring(group, :pool) { sharing.credits } else { 0 }
  })
}

fn Outcome.share(edit self, occasion: Occasion, credits: Int, take parts: List<Part>) -> List<Int> {
  shares = share(credits, parts.map(part => part.weight), parts.map(part => part.limit))
  for at, edit part in parts { part.share = shares[at] }
  @note(occasion, credits, parts)
  shares
}

fn Outcome.note(edit self, occasion: Occasion, credits: Int, take parts: List<Part>) {
  if credits > 0 { @events.push(:sharing(Sharing { occasion, credits, parts })) }
}

fn Term.part(self, outcome: Outcome, node: Int, weight: Int, limit: Int) -> Part {
  Part { node, had: @total(outcome, node), weight, limit }
}

pub fn Term.total(self, outcome: Outcome, node: Int) -> Int { @sum_in(outcome.awards, node) }

pub fn Term.sum_in(self, awards: [Int], node: Int) -> Int {
  @indexes().filter(i => @path(i).has(node)).sum(i => awards[i])
}

fn Term.under_cap(self, outcome: Outcome, node: Int) -> Int {
  (@nodes[node].cap else plenty) - @total(outcome, node)
}

fn Term.room(self, outcome: Outcome, node: Int, manner: Manner) -> Int {
  if manner is :with_routes and @nodes[node].route is not none { return plenty }
  var wanted = (@nodes[node].request else 0) - outcome.awards[node]
  for i in @members(node) {
    if manner is :past_any_weight or @nodes[i].weight > 0 {
      wanted = min(wanted + @room(outcome, i, manner), plenty)
    }
  }

  min(wanted, @under_cap(outcome, node))
}

// Returns how many of the credits were placed.
pub fn Term.pour(self, edit outcome: Outcome, node: Int, credits: Int, stream: Stream) -> Int {
  manner: Manner = if stream is :pool { :with_routes } else { :by_weight }
  var placed = min(credits, @under_cap(outcome, node))
  if @nodes[node].request is some(request) {
    placed = min(placed, request - outcome.awards[node])
    outcome.awards[node] += placed
    if placed > 0 {
      outcome.payments.push(Payment { project: node, credits: placed, stream })
    }
  } else {
    members = @members(node)
    parts = members.map(i => @part(outcome, i, @nodes[i].weight, @room(outcome, i, manner)))
    shares = outcome.share(:pouring(node, stream), placed, parts)
    placed = shares.sum()
    for at, member in members { _ = @pour(edit outcome, member, shares[at], stream) }
  }

  if manner is :with_routes and @nodes[node].route is some(fund) {
    if @room(outcome, node, :by_weight) > 0 {
      placed += @pour(edit outcome, node, credits - placed, :rest_of(node))
    }

    outcome.spill(name_of(node), fund, credits - placed)
    return credits
  }

  placed
}

// The highest of a node's own floor and those for its tags in the blocks around it.
pub fn Term.floor(self, node: Int) -> Int {
  var highest = @nodes[node].floor
  for above in @path(node) {
    for floor in @nodes[above].tag_floors {
      if @nodes[node].tags.has(floor.tag) { highest = max(highest, floor.credits) }
    }
  }

  highest
}

fn Term.need(self, empty: Outcome, node: Int) -> Int {
  inside = @members(node).sum(i => @need(empty, i))
  min(max(@floor(node), inside), @room(empty, node, :past_any_weight))
}

fn Term.pay_floors(self, edit outcome: Outcome, needs: [Int], node: Int, credits: Int) {
  members = @members(node)
  parts = members.map(i => @part(outcome, i, needs[i], needs[i]))
  for_members = min(credits, members.sum(i => needs[i]))
  for at, part in outcome.share(:guarantees(node), for_members, parts) {
    @pay_floors(edit outcome, needs, members[at], part)
  }

  @share_floor(edit outcome, node, node, credits - @total(outcome, node))
}

fn Term.share_floor(self, edit outcome: Outcome, owner: Int, node: Int, credits: Int) {
  var left = credits - @pour(edit outcome, node, credits, :floor(owner))
  with_room = @members(node)
    .map(i => @part(outcome, i, @nodes[i].weight, @room(outcome, i, :past_any_weight)))
    .filter(part => part.limit > 0)
  weighted = with_room.filter(part => part.weight > 0)
  unweighted = with_room.filter(part => part.weight == 0).map(part => Part { ..part, weight: 1 })
  for (occasion, parts) in [
    (Occasion.completing_by_weight(node, owner), weighted),
    (Occasion.completing_equally(node, owner), unweighted),
  ] {
    if parts.is_empty() { continue }
    for at, part in outcome.share(occasion, left, parts) {
      @share_floor(edit outcome, owner, parts[at].node, part)
      left -= part
    }
  }
}

// Some of a fund's recipients, whose exact shares are `credits` divided by their weights. They were
// stopped by the room or the cap of `node`, or if that's none, by the fund running out.
pub data Tier { node: Int?, recipients: List<Int>, credits: Int, weight: Int }

pub fn Term.fund_weight(self, fund: Int, node: Int) -> Int {
  @nodes[node].fund_weights[fund] else 0
}

fn Term.settled_in(self, tiers: [Tier], node: Int) -> Int {
  tiers.filter(tier => tier.node is some(at) and @path(at).has(node)).sum(tier => tier.credits)
}

// Raises everyone's share together, and stops each recipient at the first limit that it meets.
pub fn Term.exact_shares(self, outcome: Outcome, fund: Int) -> List<Tier> {
  var rising = @indexes().filter(i => @fund_weight(fund, i) > 0), tiers = List<Tier>()
  while not rising.is_empty() {
    var first = Tier {
      node: none,
      recipients: rising,
      credits: outcome.funds[fund] - @settled_in(tiers, 0),
      weight: rising.sum(i => @fund_weight(fund, i)),
    }

    for node in @indexes() {
      recipients = rising.filter(i => @path(i).has(node))
      weight = recipients.sum(i => @fund_weight(fund, i))
      limit = if rising.has(node) {
        @room(outcome, node, :by_weight)
      } else {
        @under_cap(outcome, node)
      }

      credits = limit - @settled_in(tiers, node)
      if weight > 0 and times(credits, first.weight) <= times(first.credits, weight) {
        first = Tier { node, recipients, credits, weight }
      }
    }

    rising.retain(i => not first.recipients.has(i))
    tiers.push(first)
  }

  tiers
}

// Has a part for every node. Each tier settles its own odd credits, one at a time.
fn Term.round_once(self, outcome: Outcome, fund: Int, tiers: [Tier]) -> List<Part> {
  var parts =
    @indexes().map(i => @part(outcome, i, @fund_weight(fund, i), @room(outcome, i, :by_weight)))
  for tier in tiers {
    for i in tier.recipients {
      parts[i].share = Int(times(tier.credits, parts[i].weight) / tier.weight)
    }
  }

  for tier in tiers {
    fractions = parts.map(part => times(tier.credits, part.weight) % tier.weight)
    for i in tier.recipients.sorted_by(i => -fractions[i]) {
      if tier.recipients.sum(j => parts[j].share) == tier.credits { break }
      shares = parts.map(part => part.share)
      parts[i].stopped_by =
        @path(i).first_where(above => @sum_in(shares, above) == @under_cap(outcome, above))
      if parts[i].stopped_by is none { parts[i].share += 1 }
    }
  }

  parts
}

// The parts that the fund's own sharing shows, or the one inside `group`. Recipients under a filled
// cap are shown as one.
fn Term.shown_parts(
  self,
  outcome: Outcome,
  parts: [Part],
  filled: [Int],
  group: Int,
) -> List<Part> {
  var shown = Map<Int, Part>()
  for part in parts {
    path = @path(part.node)
    if part.weight == 0 or part.limit == 0 or not path.has(group) { continue }
    if path.any(above => @under_cap(outcome, above) == 0) { continue }
    if path.last_where(above => above > group and filled.has(above)) is some(capped) {
      edit joined =
        shown.get_or_insert(capped, @part(outcome, capped, 0, @under_cap(outcome, capped)))
      joined.weight += part.weight
      joined.share += part.share
    } else {
      shown[part.node] = part
    }
  }

  shown.values()
}

fn Term.empty_fund(self, edit outcome: Outcome, fund: Int) {
  credits = outcome.funds[fund]
  if credits > 0 and @nodes.any(node => node.fund_weights[fund] is not none) {
    tiers = @exact_shares(outcome, fund)
    parts = @round_once(outcome, fund, tiers)
    filled = @indexes()
      .filter(i => parts[i].weight == 0 and 0 < @under_cap(outcome, i) <= @settled_in(tiers, i))
    outcome.note(:fund(fund), credits, @shown_parts(outcome, parts, filled, 0))
    for group in filled {
      shown = @shown_parts(outcome, parts, filled, group)
      outcome.note(:filling_cap(group, fund), @under_cap(outcome, group), shown)
    }

    for i, part in parts {
      outcome.funds[fund] -= @pour(edit outcome, i, part.share, :fund(fund, i))
    }
  }

  outcome.left_over[fund] = outcome.funds[fund]
  if @fund_routes[fund] is some(next) {
    outcome.spill("f{fund}", next, outcome.left_over[fund])
    outcome.funds[fund] = 0
  }
}

// Starts from the budgets as they were voted, and cuts the last funds' until they fit.
fn Term.set_aside(self, spare: Int) -> List<Int> {
  var amounts = @funds().map(fund => @budgets.get(fund) else 0)
  for fund in reverse 0..amounts.size {
    amounts[fund] -= (amounts.sum() - spare).clamp(0, amounts[fund])
  }

  amounts
}

pub fn Term.outcome(self) -> Outcome {
  var outcome = Outcome {
    awards: List.filled(@nodes.size, 0),
    funds: List.filled(@fund_routes.size, 0),
    left_over: List.filled(@fund_routes.size, 0),
    left_in_pool: 0,
  }

  needs = @indexes().map(i => @need(outcome, i))
  for_floors = min(@pool, needs[0])
  outcome.set_aside = @set_aside(@pool - for_floors)
  outcome.funds = outcome.set_aside
  @pay_floors(edit outcome, needs, 0, for_floors)
  outcome.after_floors = outcome.awards
  by_weight = @pool - outcome.set_aside.sum() - for_floors
  outcome.left_in_pool = by_weight - @pour(edit outcome, 0, by_weight, :pool)
  outcome.after_pool = outcome.awards
  for fund in @funds() {
    has_credits = outcome.funds[fund] > 0
    @empty_fund(edit outcome, fund)
    if has_credits { outcome.after_funds["f{fund}"] = outcome.awards }
  }

  outcome.has_rest_of_pool = outcome.left_in_pool > 0
  if @room(outcome, 0, :by_weight) > 0 {
    outcome.left_in_pool -= @pour(edit outcome, 0, outcome.left_in_pool, :rest_of_pool)
  }

  outcome
}
