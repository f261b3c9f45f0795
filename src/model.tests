// Generated terms, and a slow model of the README's rules that calls none of the program's code.
import random

// Node 0 is the pool, and each other is named n and its index. There are two funds, f0 and f1.
pub data Node {
  parent: Int,
  request: Int?,
  weight: Int = 1,
  floor: Int = 0,
  cap: Int? = none,
  route: Int?,
  fund_weights: [Int?; 2] = [none, none],
}

pub data Term { pool: Int, funds_chain: Bool, nodes: List<Node> }

// One time in `odds`, a number below `limit`.
fn sometimes(edit rng: random.Rng, odds: Int, limit: Int) -> Int? {
  require odds > 0 and limit > 0

  if rng.below(odds) == 0 { rng.below(limit) } else { none }
}

// The numbers are small and close together, so that floors, caps, requests and ties all interact.
pub fn random_term(seed: u64) -> Term {
  var rng = random.new(seed), open = 0
  top = Node { parent: -1, request: none, route: sometimes(edit rng, 2, 2) }
  var term = Term { pool: rng.below(300), funds_chain: rng.below(2) == 0, nodes: [top] }
  for _ in 0..rng.below(14) {
    while open > 0 and rng.below(4) == 0 { open = term.nodes[open].parent }
    var node = Node {
      parent: open,
      request: if rng.below(3) == 0 { none } else { rng.below(80) },
      weight: rng.below(5),
      floor: sometimes(edit rng, 4, 50) else 0,
      cap: sometimes(edit rng, 3, 90),
      route: sometimes(edit rng, 4, 2),
    }

    for fund in 0..2 {
      is_covered = term.path(open).any(above => term.nodes[above].fund_weights[fund] is not none)
      if not is_covered { node.fund_weights[fund] = sometimes(edit rng, 2, 4) }
    }

    term.nodes.push(node)
    if node.request is none { open = term.nodes.size - 1 }
  }

  term
}

pub fn name_of(node: Int) -> Text {
  if node == 0 { "pool" } else { "n{node}" }
}

pub fn Term.indexes(self) -> List<Int> { List.filled_by(@nodes.size, i => i) }

// A node, and then all that it's inside.
pub fn Term.path(self, node: Int) -> List<Int> {
  var path = List<Int>(), at = node
  while at >= 0 {
    path.push(at)
    at = @nodes[at].parent
  }

  path
}

fn Term.members(self, node: Int) -> List<Int> { @indexes().filter(i => @nodes[i].parent == node) }

fn setting(key: Str, value: Int?) -> Text { value.map(n => " {key} {n}") else "" }

fn route_setting(route: Int?) -> Text { route.map(fund => " overflow f{fund}") else "" }

fn Term.members_text(self, group: Int) -> Text {
  @members(group)
    .map(i => {
      node = @nodes[i]
      settings = "n{i} weight {node.weight} floor {node.floor}{setting("cap", node.cap)}{route_setting(node.route)}"
      if node.request is some(request) {
        "project {settings} request {request}\n"
      } else {
        "group {settings} \{\n{@members_text(i)}}\n"
      }
    })
    .join("")
}

pub fn Term.text(self) -> Text {
  var text = "pool {@pool}{route_setting(@nodes[0].route)}\n{@members_text(0)}"
  for fund in 0..2 {
    text += "fund f{fund}{if fund == 0 and @funds_chain { " overflow f1" } else { "" }} \{\n"
    for i, node in reverse @nodes {
      if node.fund_weights[fund] is some(weight) { text += "to n{i} weight {weight}\n" }
    }

    text += "}\n"
  }

  text
}

// Raises the level until one bidder is full, sets that one aside and starts again. The odd credits
// then go out one at a time.
fn share(amount: Int, weights: [Int], limits: [Int]) -> List<Int> {
  total = weights.sum()
  if total == 0 { return List.filled(weights.size, 0) }
  for i, weight in weights {
    if weight > 0 and limits[i] * total <= amount * weight {
      var others = copy weights
      others[i] = 0
      var rest = share(amount - limits[i], others, limits)
      rest[i] = limits[i]
      return rest
    }
  }

  var shares = weights.map(weight => amount * weight / total)
  while shares.sum() < amount {
    var best = 0
    for i, weight in weights {
      if amount * weight - shares[i] * total > amount * weights[best] - shares[best] * total {
        best = i
      }
    }

    shares[best] += 1
  }

  shares
}

type Manner = by_weight | equally | with_routes

const plenty = 1_000_000

// `awards` has each project's award, and 0 for a group. `left_over` is what each fund's recipients
// couldn't take.
pub data Outcome { awards: List<Int>, funds: [Int; 2], left_over: [Int; 2], left_in_pool: Int }

pub fn Term.total(self, outcome: Outcome, node: Int) -> Int {
  @indexes().filter(i => @path(i).has(node)).sum(i => outcome.awards[i])
}

fn Term.under_cap(self, outcome: Outcome, node: Int) -> Int {
  (@nodes[node].cap else plenty) - @total(outcome, node)
}

fn Term.weight(self, node: Int, manner: Manner) -> Int {
  if manner is :equally { 1 } else { @nodes[node].weight }
}

fn Term.room(self, outcome: Outcome, node: Int, manner: Manner) -> Int {
  if manner is :with_routes and @nodes[node].route is not none { return plenty }
  wanted = @nodes[node].request.map(request => request - outcome.awards[node])
    else @members(node).filter(i => @weight(i, manner) > 0).sum(i => @room(outcome, i, manner))
  min(wanted, @under_cap(outcome, node))
}

// Returns how many of the credits were placed.
fn Term.pour(self, edit outcome: Outcome, node: Int, credits: Int, manner: Manner) -> Int {
  var placed = min(credits, @under_cap(outcome, node))
  if @nodes[node].request is some(request) {
    placed = min(placed, request - outcome.awards[node])
    outcome.awards[node] += placed
  } else {
    members = @members(node)
    shares = share(
      placed,
      members.map(i => @weight(i, manner)),
      members.map(i => @room(outcome, i, manner)),
    )
    placed = shares.sum()
    for at, member in members { _ = @pour(edit outcome, member, shares[at], manner) }
  }

  if manner is :with_routes and @nodes[node].route is some(fund) {
    outcome.funds[fund] += credits - placed
    return credits
  }

  placed
}

fn Term.need(self, empty: Outcome, node: Int) -> Int {
  inside = @members(node).sum(i => @need(empty, i))
  min(max(@nodes[node].floor, inside), @room(empty, node, :equally))
}

fn Term.pay_floors(self, edit outcome: Outcome, needs: [Int], node: Int, credits: Int) {
  members = @members(node)
  wanted = members.map(i => needs[i])
  for at, part in share(credits, wanted, wanted) {
    @pay_floors(edit outcome, needs, members[at], part)
  }

  for manner in [Manner.by_weight, Manner.equally] {
    _ = @pour(edit outcome, node, credits - @total(outcome, node), manner)
  }
}

fn Term.empty_fund(self, edit outcome: Outcome, fund: Int) {
  weights = @nodes.map(node => node.fund_weights[fund] else 0)
  var limits = @indexes().map(i => @room(outcome, i, :by_weight))
  for group in reverse 0..@nodes.size {
    inside = @indexes().map(i => if i != group and @path(i).has(group) { weights[i] } else { 0 })
    for i, part in share(@under_cap(outcome, group), inside, limits) {
      if inside[i] > 0 { limits[i] = part }
    }
  }

  for i, part in share(outcome.funds[fund], weights, limits) {
    outcome.funds[fund] -= @pour(edit outcome, i, part, :by_weight)
  }

  outcome.left_over[fund] = outcome.funds[fund]
}

pub fn Term.outcome(self) -> Outcome {
  var outcome = Outcome {
    awards: List.filled(@nodes.size, 0),
    funds: [0, 0],
    left_over: [0, 0],
    left_in_pool: 0,
  }

  needs = @indexes().map(i => @need(outcome, i))
  for_floors = min(@pool, needs[0])
  @pay_floors(edit outcome, needs, 0, for_floors)
  outcome.left_in_pool =
    @pool - for_floors - @pour(edit outcome, 0, @pool - for_floors, :with_routes)
  @empty_fund(edit outcome, 0)
  if @funds_chain { outcome.funds = [0, outcome.funds[0] + outcome.funds[1]] }
  @empty_fund(edit outcome, 1)
  outcome
}
