import ./allocate { allocate }
import ./model { Term, name_of, random_term }
import ./parse { parse }

fn capped_above(term: Term, project: Int, owner: Str, cap: Int) -> Int {
  term.path(project).first_where(node => name_of(node) == owner and term.nodes[node].cap == cap)
    else panic("{owner} has no cap of {cap} above n{project}")
}

// Since every project that's short has one of these limits, no credits are left where they could
// have reached it.
test "every project that's short has a limit, and that limit is real" {
  term = random_term(u64(each(0..2000)))  // It takes this many to reach the rarest limit often.
  outcome = term.outcome()
  parsed = parse(term.text())
  found = limits(parsed, allocate(parsed).top)
  for project, node in term.nodes {
    request = node.request else continue
    expect found.has(name_of(project)) == (outcome.awards[project] < request)
    limit = found.get(name_of(project)) else continue
    sources = term.sources_reaching(outcome, project)
    match limit {
      :cap(owner, cap) => expect term.total(outcome, capped_above(term, project, owner, cap)) == cap
      :cap_with_overflow(owner, cap) => {
        group = capped_above(term, project, owner, cap)
        expect sources.has("pool") and term.total(outcome, group) < cap
        expect term.indexes()
          .any(i => term.nodes[i].route is not none and term.path(i)[1..].has(group))
        expect sources.all((_, left_over) => left_over == 0)
      }
      :no_weight(owner) => {
        expect sources.is_empty()
        expect term.path(project).any(i => name_of(i) == owner and term.nodes[i].weight == 0)
      }
      :share_of(names) => {
        expect not names.is_empty() and names.sorted() == sources.keys().sorted()
        expect sources.all((_, left_over) => left_over == 0)
      }
    }
  }
}

test "generated terms run into every kind of limit" {
  var kinds = Set<Text>()
  for seed in 0..500 {
    parsed = parse(random_term(u64(seed)).text())
    for _, limit in limits(parsed, allocate(parsed).top) { kinds.add("{limit}".cut('(').0) }
  }

  expect kinds.size == 4
}
