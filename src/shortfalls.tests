import ./allocate { allocate }
import ./generators { random_terms }
import ./model { Term, name_of }
import ./model_rules { rules_text }
import ./parse { parse }

test "each shortfall has the right figures and a real cause" (seed: u64) {
  for term in random_terms(seed) { check_shortfalls(term) }
}

fn check_shortfalls(term: Term) {
  outcome = term.outcome()
  for shortfall in allocate(parse(rules_text(term))).shortfalls {
    node = term.indexes().first_where(i => name_of(i) == shortfall.name) else panic("it's a node")
    inside = term.indexes().filter(i => term.path(i).has(node))
    expect shortfall.guarantee == min(term.floor(node), term.asked(node))
    expect shortfall.award == term.total(outcome, node)

    is_at_cap = term.indexes().map(i => term.nodes[i].cap == term.total(outcome, i))
    match shortfall.cause {
      :cap(owner, cap) => {
        full = term.path(node).filter(i => is_at_cap[i])
        expect full.any(i => name_of(i) == owner and term.nodes[i].cap == cap)
      }
      :caps_inside => for i in inside {
        is_short = outcome.awards[i] < (term.nodes[i].request else 0)
        if is_short { expect term.path(i).any(j => j > node and is_at_cap[j]) }
      }
      :small_pool => {
        larger = Term { ..term, pool: model.largest }
        expect term.total(outcome, 0) == term.pool
        expect larger.total(larger.outcome(), 0) > term.pool
      }
    }
  }
}
