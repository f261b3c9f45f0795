// What held each project back in the model's outcome. Like the model, this calls none of the
// program's code.
import ./model { Outcome, Term }
import ./model_minimums { without }

// The first limit that applies, in the order that NOTES.md gives.
pub fn held_back_by(term: Term, outcome: Outcome, left_out: [Int], project: Int) -> Text {
  if term.nodes[project].request == outcome.awards[project] { return "nothing" }
  path = term.path(project)
  chances = chances_of(term, outcome, project)
  full = path.filter(i => chances.any(awards => term.nodes[i].cap == term.sum_in(awards, i)))
  if term.nodes[project].cap == outcome.awards[project] { return cap_on(term, project) }

  reaching = sources_reaching(term, outcome, project).keys()
  if has_cut_floor(term, outcome, project) {
    if path.first_where(i => term.nodes[i].cap == term.total(outcome, i)) is some(group) {
      return cap_on(term, group)
    }

    funds = reaching.filter(name => name != "pool")
    return "its share of pool{funds.map(name => " and {name}").join("")}"
  }

  if reaching.is_empty() {
    return "the weight of 0 on n{path.filter(i => term.nodes[i].weight == 0)[0]}"
  }

  if full.first() is some(group) { return cap_on(term, group) }
  if reaching.has("pool")
      and not outcome.has_rest_of_pool
      and path.first_where(
        i => let_in_its_cap(term, outcome, i)
          and not got_a_second_offer(term, outcome, i)
          and kept_credits_out(without(term, left_out), outcome, i)
      ) is some(group) {
    return "{cap_on(term, group)}, part of which overflowed"
  }

  "its share of {reaching.join(" and ")}"
}

fn cap_on(term: Term, node: Int) -> Text {
  cap = term.nodes[node].cap else panic("n{node} has a cap")
  "the cap of {cap.with_commas()} on n{node}"
}

fn let_in_its_cap(term: Term, outcome: Outcome, group: Int) -> Bool {
  outcome.events.any(event => {
    :sharing(sharing) = event else return false
    sharing.occasion == :pouring(group, :pool)
      and term.nodes[group].cap == sharing.credits + sharing.parts.sum(part => part.had)
  })
}

fn got_a_second_offer(term: Term, outcome: Outcome, group: Int) -> Bool {
  outcome.payments.any(paid => paid.stream is :rest_of(start) and term.path(group).has(start))
}

// Pours the pool's weighted shares again without the caps on and inside a group, to see whether it
// lets in more.
fn kept_credits_out(term: Term, outcome: Outcome, group: Int) -> Bool {
  var again = Outcome {
    ..outcome,
    awards: outcome.after_floors,
    funds: outcome.set_aside,
    events: [],
  }

  _ = without_caps(term, group).pour(edit again, 0, outcome.let_in(0), :pool)
  again.let_in(group) > outcome.let_in(group)
}

// Whether credits that are poured into `start` can run down to the project inside it.
fn runs_down(term: Term, start: Int, project: Int) -> Bool {
  term.path(project).all(node => node <= start or term.nodes[node].weight > 0)
}

// The pool and funds that reach a project, from the top down, with what each one's recipients
// didn't take.
pub fn sources_reaching(term: Term, outcome: Outcome, project: Int) -> Map<Text, Int> {
  var sources = Map<Text, Int>()
  if runs_down(term, 0, project) { sources["pool"] = outcome.left_in_pool }
  for start in term.path(project).reversed() {
    for fund, weight in term.nodes[start].fund_weights {
      if (weight else 0) > 0 and runs_down(term, start, project) {
        sources["f{fund}"] = outcome.left_over[fund]
      }
    }
  }

  sources
}

// Whether the project's own floor is unmet, or a group's that paid it anything.
pub fn has_cut_floor(term: Term, outcome: Outcome, project: Int) -> Bool {
  term.path(project).any(owner => {
    has_paid =
      outcome.payments.any(paid => paid.project == project and paid.stream == :floor(owner))
    (owner == project or has_paid)
      and term.total(outcome, owner) < min(term.floor(owner), term.asked(owner))
  })
}

// The awards as they stood after each pouring that could have reached the project: the pool's, and
// each later one that had credits.
pub fn chances_of(term: Term, outcome: Outcome, project: Int) -> List<List<Int>> {
  sources = sources_reaching(term, outcome, project)
  var chances = List<List<Int>>()
  if sources.has("pool") { chances.push(outcome.after_pool) }
  for fund, awards in outcome.after_funds {
    if sources.has(fund) { chances.push(awards) }
  }

  if sources.has("pool") and outcome.has_rest_of_pool { chances.push(outcome.awards) }
  chances
}

// The same term, with no cap on this group or inside it.
pub fn without_caps(term: Term, group: Int) -> Term {
  var changed = copy term
  for i in term.indexes().filter(i => term.path(i).has(group)) { changed.nodes[i].cap = none }
  changed
}
