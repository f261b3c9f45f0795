// A slow model of the README's rules for minimums. Like the rest, it calls none of the program's
// code.
import ./generators { term_with_minimums }
import ./model { Outcome, Term, largest, times }

pub fn minimum_of(term: Term, node: Int) -> Int {
  request = term.nodes[node].request else return 0
  stated = term.path(node).filter_map(i => term.nodes[i].minimum)
  nearest = stated.first() else return 0
  match nearest {
    :credits(credits) => min(credits, request)
    :percent(percent) => request - Int(times(request, 100 - percent) / 100)
  }
}

pub fn without(term: Term, projects: [Int]) -> Term {
  var changed = copy term
  for project in projects { changed.nodes[project].request = 0 }
  changed
}

fn could_take(term: Term, node: Int) -> Int {
  wanted = term.nodes[node].request else term.members(node).sum(i => could_take(term, i))
  min(wanted, term.nodes[node].cap else largest)
}

// The owner of the nearest floor that needs the project.
pub fn needing_floor(term: Term, project: Int) -> Int? {
  others = without(term, [project])
  for owner in term.path(project) {
    floor = term.floor(owner)
    if min(floor, could_take(others, owner)) < min(floor, could_take(term, owner)) { return owner }
  }

  none
}

pub fn is_short(term: Term, awards: [Int], project: Int) -> Bool {
  0 < awards[project] < minimum_of(term, project) and needing_floor(term, project) is none
}

pub fn furthest_short(term: Term, awards: [Int]) -> Int? {
  short = term.projects().filter(i => is_short(term, awards, i))
  short.last_where(i => short.all(j => {
    times(awards[i], minimum_of(term, j)) <= times(awards[j], minimum_of(term, i))
  }))
}

fn furthest_short_without(term: Term, left_out: [Int]) -> Int? {
  trial = without(term, left_out)
  furthest_short(trial, trial.outcome().awards)
}

// `passes` counts the times through those left out, including the last, when nobody came back.
pub data Ruling { left_out: List<Int>, outcome: Outcome, passes: Int }

pub fn rule_on(term: Term) -> Ruling {
  var left_out = List<Int>(), passes = 0
  while furthest_short_without(term, left_out) is some(project) { left_out.push(project) }
  loop {
    passes += 1
    waiting = left_out.reversed()
    for project in waiting {
      others = left_out.filter(i => i != project)
      if furthest_short_without(term, others) is none { left_out = others }
    }

    if left_out.size == waiting.size {
      return Ruling { outcome: without(term, left_out).outcome(), left_out, passes }
    }
  }
}

// A return in a second pass is too rare to be drawn here, so selection.tests has one.
test "generated terms often keep projects for a floor, leave them out and bring them back" {
  terms = List.filled_by(1000, seed => term_with_minimums(u64(seed)))
  rulings = terms.map(rule_on)
  var kept_for_groups = 0
  for at, term in terms {
    kept_for_groups += term.projects().count(i => {
      term.floor(i) == 0 and 0 < rulings[at].outcome.awards[i] < minimum_of(term, i)
    })
  }

  expect kept_for_groups > 50
  expect rulings.count(ruling => ruling.left_out.size > 2) > 100
  expect rulings.count(ruling => ruling.passes > 1) > 50
}
