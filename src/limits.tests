import ./helpers { example, limit_on }
import ./model {
  Outcome, Term, name_of, random_term, term_with_floors, term_with_tight_caps, term_without_ties,
}
import ./parse { parse }
import ./selection { select }

fn capped_above(term: Term, project: Int, owner: Str, cap: Int) -> Int {
  term.path(project).first_where(node => name_of(node) == owner and term.nodes[node].cap == cap)
    else panic("{owner} has no cap of {cap} above n{project}")
}

// Since every project that's short has one of these limits, no credits are left where they could
// have reached it.
test "every project that's short has a limit, and that limit is real" {
  term = random_term(u64(each(0..2000)))  // It takes this many to reach the rarest limit often.
  outcome = term.outcome()
  parsed = parse(term.text())
  found = limits(parsed, select(parsed))
  for project, node in term.nodes {
    request = node.request else continue
    expect found.has(name_of(project)) == (outcome.awards[project] < request)
    limit = found.get(name_of(project)) else continue
    var sources = term.sources_reaching(outcome, project)
    if term.has_cut_floor(outcome, project) { sources["pool"] = term.pool - term.total(outcome, 0) }
    match limit {
      :minimum(_) => panic("these terms have no minimums")
      :cap(owner, cap) => {
        group = capped_above(term, project, owner, cap)
        expect term.total(outcome, group) == cap
        expect term.sum_in(outcome.after_pool, group) == cap
          or term.chances(outcome, project).any(awards => term.sum_in(awards, group) == cap)
      }
      :cap_with_overflow(owner, cap) => {
        group = capped_above(term, project, owner, cap)
        expect sources.has("pool")
        expect term.chances(outcome, project).all(awards => term.sum_in(awards, group) < cap)
        expect term.indexes()
          .any(i => term.nodes[i].route is not none and term.path(i)[1..].has(group))
        expect sources.all((_, left_over) => left_over == 0)
      }
      :no_weight(owner) => {
        expect sources.is_empty()
        expect term.path(project).any(i => name_of(i) == owner and term.nodes[i].weight == 0)
      }
      :share_of(names) => {
        expect not names.is_empty() and names.sorted() == sources.keys().sorted()
        expect sources.all((_, left_over) => left_over == 0)
      }
    }
  }
}

// Whether a change to the rules gives the project more than rounding could.
fn gains(project: Int, before: Term, after: Term) -> Bool {
  after.outcome().awards[project] > before.outcome().awards[project] + 10
}

fn with_cap(term: Term, node: Int, cap: Int?) -> Term {
  var changed = copy term
  changed.nodes[node].cap = cap
  changed
}

// This asks what the committee would find if it acted on the report, and not how a limit is chosen.
// It's about projects that have one source. With several, what a cap turns away from one source can
// come back by another, so raising a cap that did stop credits may not help.
test "no cap is blamed where raising it wouldn't help, and a larger pool would" {
  drawn = term_without_ties(u64(each(0..1000)))
  keeps_routes = each(false, true)
  for group in drawn.indexes()[1..].filter(i => drawn.nodes[i].request is none) {
    // Without routes at or above the group, what its cap turns away can stay in the pool. With
    // them, it's shared again before it's sent.
    var uncapped = with_cap(drawn, group, none)
    if not keeps_routes {
      for i in drawn.path(group) { uncapped.nodes[i].route = none }
    }

    uncapped.pool = min(drawn.pool, model.largest / 10)

    // The closest calls are a cap near to what the group would get anyway, and a pool that only
    // just runs out.
    usual = uncapped.total(uncapped.outcome(), group)
    for tenths in [9, 11] {
      term = with_cap(uncapped, group, usual * tenths / 10)
      check_blamed_caps(term)
      left = term.outcome().left_in_pool
      if left > 0 {
        check_blamed_caps(Term { ..term, pool: (term.pool - left) / 100 * 99 })
      }
    }
  }
}

fn check_blamed_caps(term: Term) {
  outcome = term.outcome()
  parsed = parse(term.text())
  found = limits(parsed, select(parsed))
  for project in term.projects().filter(i => term.sources_reaching(outcome, i).size == 1) {
    limit = found.get(name_of(project)) else continue
    (:cap(owner, cap) | :cap_with_overflow(owner, cap)) = limit else continue
    raised = with_cap(term, capped_above(term, project, owner, cap), cap + 1_000_000)
    larger = Term { ..term, pool: term.pool + 1_000_000 }
    expect not gains(project, term, larger) or gains(project, term, raised)
  }
}

fn paid_by_floor(outcome: Outcome, owner: Int, project: Int) -> Int {
  outcome.payments
    .filter(paid => paid.project == project and paid.stream == :floor(owner))
    .sum(paid => paid.credits)
}

test "no weight of 0 is blamed where more credits would have come through the project's floors" {
  term = term_with_floors(u64(each(0..1000)))
  outcome = term.outcome()
  parsed = parse(term.text())
  found = limits(parsed, select(parsed))
  for project in term.projects().filter(i => found.get(name_of(i)) is some(:no_weight(_))) {
    for owner in term.path(project) {
      paid = paid_by_floor(outcome, owner, project)
      if owner != project and paid == 0 { continue }
      var freed = Term { ..term, pool: model.largest }
      for i in term.path(owner) { freed.nodes[i].cap = none }
      expect paid_by_floor(freed.outcome(), owner, project) == paid
    }
  }
}

test "no group's cap is blamed unless a cut floor, the pool or a fund with credits reaches inside" {
  seed = u64(each(0..1000))
  for term in [random_term(seed), term_with_floors(seed)] {
    outcome = term.outcome()
    parsed = parse(term.text())
    found = limits(parsed, select(parsed))
    for project in term.projects() {
      some(:cap(owner, _) | :cap_with_overflow(owner, _)) =
        found.get(name_of(project)) else continue
      if owner == name_of(project) or term.has_cut_floor(outcome, project) { continue }
      sources = term.sources_reaching(outcome, project)
      expect sources.has("pool") or term.funds().any(fund => {
        sources.has("f{fund}")
          and (outcome.set_aside[fund] > 0 or not outcome.spills_into(fund).is_empty())
      })
    }
  }
}

// The caps inside go too, since they may happen to add up to the same amount.
test "a cap that overflow used up is only blamed if the group lets in more without it" {
  term = term_with_tight_caps(u64(each(0..1000)))
  parsed = parse(term.text())
  found = limits(parsed, select(parsed))
  for project in term.projects() {
    some(:cap_with_overflow(owner, cap)) = found.get(name_of(project)) else continue
    group = capped_above(term, project, owner, cap)
    expect term.without_caps(group).outcome().let_in(group) > cap
  }
}

test "generated terms run into every kind of limit" {
  var kinds = Set<Text>()
  for seed in 0..500 {
    parsed = parse(random_term(u64(seed)).text())
    for _, limit in limits(parsed, select(parsed)) { kinds.add("{limit}".cut('(').0) }
  }

  expect kinds.size == 4
}

test "a cap that cuts a floor is blamed, and not a weight of 0" {
  expect limit_on("a", example("limits/cap_cuts_floor")) == "the cap of 60 on g"
}

test "a pool that cuts a floor is blamed, except for a project that the floor didn't pay" {
  text = example("limits/pool_cuts_floor")
  expect limit_on(each("a", "b"), text) == "its share of pool"
  expect limit_on("c", text) == "the weight of 0 on c"
}

test "a full cap isn't blamed for a project whose only source is an empty fund" {
  expect limit_on("b", example("limits/empty_fund")) == "its share of f"
}

test "a cap that overflow used up isn't blamed if it was offered no more than that" {
  expect limit_on("b", example("limits/cap_keeps_nothing_out")) == "its share of pool"
}

test "a cap that overflow used up is blamed if it kept credits out" {
  expect limit_on("b", example("limits/cap_keeps_credits_out"))
    == "the cap of 500 on science, part of which overflowed"
}

test "a project is held back by its share if a sender's rest runs out below the cap" {
  expect limit_on("b", example("limits/rest_runs_out")) == "its share of pool"
}
