// Draws terms from seeds, for the tests to give to both the program and the slow model.
import random
import ./model { Node, TagFloor, Term, largest, times }

// A term's numbers are small multiples of its two units, so that at any size floors, caps, requests
// and ties all interact.
type Dice { rng: random.Rng, credit_unit: Int, weight_unit: Int, avoids_ties: Bool = false }

// Dice with the same seed roll alike. So a kind of term that's built on another, or tested beside
// it, has its own series of seeds, or its choices would just echo the other's.
type Series = plain | budgets | floors | tight_caps

// Far more than a test goes through, so that the series don't overlap.
const seeds_in_a_series = 1 << 32

fn Dice.new(seed: u64, series: Series = :plain) -> Dice {
  // The last is as large as keeps the totals of the requests and of the weights within the limit.
  units = [1, 1, 1, 100, 1_000_000_007, 900_000_000_000_000]
  var rng = random.new(seed +% u64(Int(series) * seeds_in_a_series))
  credit_unit = units[rng.below(units.size)]
  weight_unit = units[rng.below(units.size)]
  Dice { rng, credit_unit, weight_unit }
}

// These have the same units as the seed's plain dice, so that what they add to its term is in scale
// with the rest. Flipping the seed's bits gives them rolls of their own.
fn Dice.in_scale_with(seed: u64) -> Dice { Dice { ..Dice.new(seed), rng: random.new(~seed) } }

fn Dice.one_in(edit self, odds: Int) -> Bool { @rng.below(odds) == 0 }

fn Dice.number(edit self, units: Int, unit: Int) -> Int {
  if @avoids_ties or @one_in(3) { @rng.below(units * unit) } else { @rng.below(units) * unit }
}

fn Dice.credits(edit self, units: Int) -> Int { @number(units, @credit_unit) }

fn Dice.credits_or_largest(edit self, units: Int) -> Int {
  if @one_in(30) { largest } else { @credits(units) }
}

fn Dice.weight(edit self, units: Int) -> Int { @number(units, @weight_unit) }

// One time in `odds`, a fund from `first` on.
fn Dice.route(edit self, odds: Int, first: Int, funds: Int) -> Int? {
  if first < funds and @one_in(odds) { @rng.between(first, funds - 1) } else { none }
}

// Grows the tree in the order of a rules file. `draw` makes each node for the innermost group
// that's still open. Before each, the open groups close in turn, one time in `closing_odds`.
fn Term.grow(
  edit self,
  edit dice: Dice,
  size: Int,
  closing_odds: Int,
  draw: fn(edit Dice, Term, Int) -> Node,
) {
  var open = 0
  for _ in 0..size {
    while open > 0 and dice.one_in(closing_odds) { open = @nodes[open].parent }
    node = draw(edit dice, self, open)
    if node.request is none { open = @nodes.size }
    @add(node, edit dice)
  }
}

// Adds a node, perhaps with funds that go to it, and floors for its tags in the blocks around it.
// It keeps any weights in the funds that it comes with.
fn Term.add(edit self, take node: Node, edit dice: Dice) {
  around = @path(node.parent)
  for fund in node.fund_weights.size..@fund_routes.size {
    is_chosen =
      not @is_covered(fund, node.parent) and dice.one_in(if around.is_empty() { 6 } else { 2 })
    node.fund_weights.push(if is_chosen { dice.weight(4) } else { none })
  }

  for tag in node.tags {
    for above in around {
      if dice.one_in(6) {
        @nodes[above].tag_floors.push(TagFloor { tag, credits: dice.credits(30) })
      }
    }
  }

  @nodes.push(node)
}

// The fund already goes to this group or to one around it, so it can't name anything inside.
fn Term.is_covered(self, fund: Int, group: Int) -> Bool {
  @path(group).any(above => @nodes[above].fund_weights[fund] is not none)
}

pub fn random_term(seed: u64) -> Term { draw_term(Dice.new(seed)) }

// A test gets too few seeds to reach the rarer cases with one term for each. So each seed
// stands for ten, which its neighbors don't share.
pub fn random_terms(seed: u64) -> List<Term> {
  List.filled_by(10, i => random_term(seed *% 10 +% u64(i)))
}

// Its amounts are in the billions and its weights are small, so neither a tie nor rounding can hide
// what a small change to it does.
pub fn term_without_ties(seed: u64) -> Term {
  draw_term(Dice {
    rng: random.new(seed),
    credit_unit: 1_000_000_007,
    weight_unit: 1,
    avoids_ties: true,
  })
}

fn draw_term(take dice: Dice) -> Term {
  var term = Term { pool: dice.credits_or_largest(300), fund_routes: [], nodes: [] }
  funds = dice.rng.below(6)
  for fund in 0..funds { term.fund_routes.push(dice.route(2, fund + 1, funds)) }
  top = Node { parent: -1, request: none, route: dice.route(2, 0, funds) }
  term.add(top, edit dice)
  term.grow(edit dice, size: dice.rng.below(14), closing_odds: 4, draw: plain_node)
  term.keep_unused_tags()
  term
}

// Those with a route often ask for little, and often sit inside a cap, since overflow that uses up
// a cap would otherwise be rare.
fn plain_node(edit dice: Dice, term: Term, parent: Int) -> Node {
  is_group = dice.one_in(3)
  route = dice.route(if term.nodes[parent].cap is none { 4 } else { 2 }, 0, term.fund_routes.size)
  appetite = if route is not none and not dice.one_in(4) { 8 } else { 80 }
  var node = Node {
    parent,
    request: if is_group { none } else { dice.credits(appetite) },
    weight: dice.weight(5),
    floor: if dice.one_in(4) { dice.credits_or_largest(50) } else { 0 },
    cap: if dice.one_in(if is_group { 2 } else { 3 }) { dice.credits_or_largest(90) } else { none },
    route,
  }

  for tag in 0..3 {
    if node.request is not none and dice.one_in(4) { node.tags.push(tag) }
  }

  node
}

// A tag that no floor names would be refused.
fn Term.keep_unused_tags(edit self) {
  for tag in @nodes.flat_map(node => node.tags) {
    if not @nodes.any(node => node.tag_floors.any(floor => floor.tag == tag)) {
      @nodes[0].tag_floors.push(TagFloor { tag, credits: 0 })
    }
  }
}

// The whole pool overflows into one fund, whose recipients are crowded under small, nested caps.
pub fn crowded_term(seed: u64) -> Term {
  var dice = Dice.new(seed)
  top = Node { parent: -1, request: none, route: 0, fund_weights: [none] }
  var term = Term { pool: dice.credits(16), fund_routes: [none], nodes: [top] }
  term.grow(edit dice, size: dice.rng.below(25), closing_odds: 6, draw: crowded_node)
  term
}

// Those outside any group are larger, so that the others' fractions could add up in their shares.
fn crowded_node(edit dice: Dice, term: Term, parent: Int) -> Node {
  is_group = dice.one_in(if parent == 0 { 2 } else { 6 })
  is_chosen = not term.is_covered(0, parent) and dice.one_in(10) == is_group
  scale = if parent == 0 { 4 } else { 1 }
  Node {
    parent,
    request: if is_group { none } else { dice.credits(8 * scale) },
    weight: if parent == 0 { 0 } else { 1 },
    cap: if dice.one_in(5) != is_group { dice.credits(7) } else { none },
    route: none,
    fund_weights: [if is_chosen { dice.weight(4 * scale) } else { none }],
  }
}

// Many projects of very different weights compete for a few credits, so that those left out often
// come back, and a group's floor often needs only some of its projects.
fn contested_term(edit dice: Dice) -> Term {
  top = Node { parent: -1, request: none, route: none }
  var term = Term { pool: dice.credits(60), fund_routes: [], nodes: [top] }
  term.grow(edit dice, size: dice.rng.between(6, 13), closing_odds: 4, draw: contested_node)
  term
}

fn contested_node(edit dice: Dice, _term: Term, parent: Int) -> Node {
  is_group = dice.one_in(6)
  Node {
    parent,
    request: if is_group { none } else { dice.credits(30) },
    weight: dice.weight(if dice.one_in(3) { 40 } else { 4 }),
    floor: if is_group and dice.one_in(2) { dice.credits(50) } else { 0 },
    cap: if dice.one_in(4) { dice.credits(30) } else { none },
    route: none,
  }
}

pub fn term_with_minimums(seed: u64) -> Term {
  var dice = Dice.in_scale_with(seed)
  var term = if dice.one_in(2) { random_term(seed) } else { contested_term(edit dice) }
  if dice.one_in(3) { term.pool = term.asked(0) / dice.rng.between(2, 5) }
  for edit node in term.nodes {
    if dice.one_in(3) { continue }
    node.minimum = if dice.one_in(2) {
      :credits(dice.credits_or_largest(50))
    } else {
      :percent(dice.rng.below(101))
    }
  }

  term
}

// The budgets are sized by the pool, so that it often covers them, and often only some of them.
pub fn term_with_budgets(seed: u64) -> Term {
  var dice = Dice.new(seed, :budgets)
  var term = if dice.one_in(2) { random_term(seed) } else { term_with_minimums(seed) }
  for fund in term.funds() {
    if dice.one_in(3) { continue }
    term.budgets[fund] = match dice.rng.below(15) {
      0 => 0
      1 => largest
      else => dice.rng.below(term.pool / 2 + 2)
    }
  }

  term
}

// Groups nest deep, and often have floors and weights of 0, so that a floor often has to pass
// several of those. The pool is often too small for the floors.
pub fn term_with_floors(seed: u64) -> Term {
  var dice = Dice.new(seed, :floors)
  var term = Term { pool: dice.credits(300), fund_routes: [none], nodes: [] }
  if dice.one_in(2) { term.budgets[0] = dice.credits(30) }
  term.add(Node { parent: -1, request: none, route: none }, edit dice)
  term.grow(edit dice, size: dice.rng.between(6, 13), closing_odds: 5, draw: node_with_floor)
  term
}

fn node_with_floor(edit dice: Dice, _term: Term, parent: Int) -> Node {
  is_group = dice.one_in(if parent == 0 { 1 } else { 3 })
  Node {
    parent,
    request: if is_group { none } else { dice.credits(60) },
    weight: if dice.one_in(3) { 0 } else { dice.weight(9) },
    floor: if dice.one_in(if parent == 0 { 1 } else { 5 }) { dice.credits(150) } else { 0 },
    cap: if dice.one_in(6) { dice.credits(90) } else { none },
    route: none,
  }
}

// Credits overflow from inside nested groups, whose caps are within a credit of what they would let
// in anyway. There are no floors.
pub fn term_with_tight_caps(seed: u64) -> Term {
  var dice = Dice.new(seed, :tight_caps)
  var term = Term { pool: dice.credits(120), fund_routes: [none], nodes: [] }
  term.add(Node { parent: -1, request: none, route: none }, edit dice)
  term.grow(edit dice, size: dice.rng.between(6, 13), closing_odds: 5, draw: overflowing_node)

  var groups = term.indexes()[1..].filter(i => term.nodes[i].request is none)
  dice.rng.shuffle(edit groups)
  for group in groups {
    if dice.one_in(4) { continue }
    term.nodes[group].cap = max(0, term.outcome().let_in(group) + dice.rng.between(-1, 1))
  }

  term
}

fn overflowing_node(edit dice: Dice, _term: Term, parent: Int) -> Node {
  is_group = dice.one_in(3)
  route = dice.route(if is_group { 5 } else { 3 }, 0, 1)
  appetite = if route is none { 80 } else { 3 }
  request = if is_group { none } else { dice.credits(appetite) }
  Node { parent, request, weight: 1 + dice.weight(3), route }
}

test "generated terms put every part of the language to work" {
  terms = List.filled_by(500, seed => random_term(u64(seed)))
  expect terms.any(term => term.indexes().any(i => term.floor(i) > term.nodes[i].floor > 0))
  expect terms.any(term => term.fund_routes.is_empty())
  expect terms.any(term => term.outcome().left_over.count(credits => credits > 0) > 3)
  expect terms.any(term => term.pool == largest)
  expect terms.any(term => {
    outcome = term.outcome()
    term.funds()
      .any(fund => term.nodes[0].fund_weights[fund] is not none and outcome.left_over[fund] > 0)
  })

  expect terms.any(term => {
    outcome = term.outcome()
    term.indexes().any(i => times(outcome.awards[i], term.nodes[i].weight) > Int.max_value())
  })
}

test "generated budgets are often met, cut, passed along a route and left unspent" {
  var met = 0, cut = 0, passed_on = 0, unspent = 0
  for seed in 0..1000 {
    term = term_with_budgets(u64(seed))
    outcome = term.outcome()
    for fund, budget in term.budgets {
      if outcome.set_aside[fund] == 0 { continue }
      if outcome.set_aside[fund] == budget { met += 1 } else { cut += 1 }
      if outcome.left_over[fund] == 0 or not outcome.spills_into(fund).is_empty() { continue }
      if term.fund_routes[fund] is none { unspent += 1 } else { passed_on += 1 }
    }
  }

  expect met > 500 and cut > 100 and passed_on > 50 and unspent > 50
}
