import ./model { Term, name_of, random_term, term_without_ties }
import ./parse { parse }
import ./selection { select }

fn capped_above(term: Term, project: Int, owner: Str, cap: Int) -> Int {
  term.path(project).first_where(node => name_of(node) == owner and term.nodes[node].cap == cap)
    else panic("{owner} has no cap of {cap} above n{project}")
}

// Since every project that's short has one of these limits, no credits are left where they could
// have reached it.
test "every project that's short has a limit, and that limit is real" {
  term = random_term(u64(each(0..2000)))  // It takes this many to reach the rarest limit often.
  outcome = term.outcome()
  parsed = parse(term.text())
  found = limits(parsed, select(parsed))
  for project, node in term.nodes {
    request = node.request else continue
    expect found.has(name_of(project)) == (outcome.awards[project] < request)
    limit = found.get(name_of(project)) else continue
    sources = term.sources_reaching(outcome, project)
    match limit {
      :minimum(_) => panic("these terms have no minimums")
      :cap(owner, cap) => {
        group = capped_above(term, project, owner, cap)
        expect term.total(outcome, group) == cap
        expect term.chances(outcome, project).any(awards => term.sum_in(awards, group) == cap)
      }
      :cap_with_overflow(owner, cap) => {
        group = capped_above(term, project, owner, cap)
        expect sources.has("pool")
        expect term.chances(outcome, project).all(awards => term.sum_in(awards, group) < cap)
        expect term.indexes()
          .any(i => term.nodes[i].route is not none and term.path(i)[1..].has(group))
        expect sources.all((_, left_over) => left_over == 0)
      }
      :no_weight(owner) => {
        expect sources.is_empty()
        expect term.path(project).any(i => name_of(i) == owner and term.nodes[i].weight == 0)
      }
      :share_of(names) => {
        expect not names.is_empty() and names.sorted() == sources.keys().sorted()
        expect sources.all((_, left_over) => left_over == 0)
      }
    }
  }
}

// Whether a change to the rules gives the project more than rounding could.
fn gains(project: Int, before: Term, after: Term) -> Bool {
  after.outcome().awards[project] > before.outcome().awards[project] + 10
}

fn with_cap(term: Term, node: Int, cap: Int?) -> Term {
  var changed = copy term
  changed.nodes[node].cap = cap
  changed
}

// This asks what the committee would find if it acted on the report, and not how a limit is chosen.
// It's about projects that have one source. With several, what a cap turns away from one source can
// come back by another, so raising a cap that did stop credits may not help.
test "no cap is blamed where raising it wouldn't help, and a larger pool would" {
  drawn = term_without_ties(u64(each(0..1000)))
  keeps_routes = each(false, true)
  for group in drawn.indexes()[1..].filter(i => drawn.nodes[i].request is none) {
    // Without routes at or above the group, what its cap turns away can stay in the pool. With
    // them, it's shared again before it's sent.
    var uncapped = with_cap(drawn, group, none)
    if not keeps_routes {
      for i in drawn.path(group) { uncapped.nodes[i].route = none }
    }

    uncapped.pool = min(drawn.pool, model.largest / 10)

    // The closest calls are a cap near to what the group would get anyway, and a pool that only
    // just runs out.
    usual = uncapped.total(uncapped.outcome(), group)
    for tenths in [9, 11] {
      term = with_cap(uncapped, group, usual * tenths / 10)
      check_blamed_caps(term)
      left = term.outcome().left_in_pool
      if left > 0 {
        check_blamed_caps(Term { ..term, pool: (term.pool - left) / 100 * 99 })
      }
    }
  }
}

fn check_blamed_caps(term: Term) {
  outcome = term.outcome()
  parsed = parse(term.text())
  found = limits(parsed, select(parsed))
  for project in term.projects().filter(i => term.sources_reaching(outcome, i).size == 1) {
    limit = found.get(name_of(project)) else continue
    (:cap(owner, cap) | :cap_with_overflow(owner, cap)) = limit else continue
    raised = with_cap(term, capped_above(term, project, owner, cap), cap + 1_000_000)
    larger = Term { ..term, pool: term.pool + 1_000_000 }
    expect not gains(project, term, larger) or gains(project, term, raised)
  }
}

test "generated terms run into every kind of limit" {
  var kinds = Set<Text>()
  for seed in 0..500 {
    parsed = parse(random_term(u64(seed)).text())
    for _, limit in limits(parsed, select(parsed)) { kinds.add("{limit}".cut('(').0) }
  }

  expect kinds.size == 4
}
