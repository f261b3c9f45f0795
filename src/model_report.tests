// What the report should say about the model's outcome. Like the model, this calls none of the
// program's code. Columns aren't lined up, so compare by `without_layout`.
import ./model { Outcome, Payment, Term, name_of }

pub fn without_layout(text: Str) -> List<Text> {
  text.lines().filter(line => not line.is_blank()).map(line => line.words().list().join(" "))
}

// Leaves out the column of limits, which limits.tests checks.
pub fn award_rows(term: Term, outcome: Outcome) -> List<Text> {
  term.indexes()[1..].map(i => {
    floor = if term.floor(i) > 0 { term.floor(i).with_commas() } else { "-" }
    cap = term.nodes[i].cap.map(credits => credits.with_commas()) else "-"
    award = term.total(outcome, i).with_commas()
    "{term.keyword(i)} n{i} {term.asked(i).with_commas()} {floor} {cap} {award}"
  })
}

pub fn totals(term: Term, outcome: Outcome) -> List<Text> {
  awarded = outcome.awards.sum().with_commas()
  unspent = (outcome.left_in_pool + outcome.funds.sum()).with_commas()
  var lines: List<Text> = [
    "{awarded} awarded + {unspent} unspent = {term.pool.with_commas()} in the pool",
  ]
  for fund, credits in outcome.funds {
    if credits > 0 {
      lines.push("{credits.with_commas()} of the unspent credits stayed in f{fund}")
    }
  }

  lines
}

// Leaves out the column of causes, which shortfalls.tests checks.
pub fn shortfall_rows(term: Term, outcome: Outcome) -> List<Text> {
  var rows = List<Text>()
  for i in term.indexes() {
    promised = min(term.floor(i), term.asked(i))
    award = term.total(outcome, i)
    figures = [promised, award, promised - award].map(n => n.with_commas())
    if award < promised { rows.push("n{i} {figures.join(" ")}") }
  }

  rows
}

fn route(term: Term, start: Int, project: Int) -> Text {
  term.path(project).filter(i => i >= start).reversed().map(name_of).join(" > ")
}

fn origin(term: Term, payment: Payment) -> Text {
  project = payment.project
  match payment.stream {
    :floor(start) if start == project => "its own floor"
    :floor(start) | :rest_of_floor(start) => "the floor of {route(term, start, project)}"
    :pool => route(term, 0, project)
    :fund(fund, start) => "f{fund} > {route(term, start, project)}"
    :rest_of_pool => "the rest of {route(term, 0, project)}"
  }
}

pub fn sources(term: Term, outcome: Outcome) -> List<Text> {
  var lines = List<Text>()
  for project in term.projects() {
    lines.push("project n{project} gets {outcome.awards[project].with_commas()}")
    for payment in outcome.payments.filter(paid => paid.project == project) {
      lines.push("{payment.credits.with_commas()} from {origin(term, payment)}")
    }
  }

  for fund in term.funds() {
    spills = outcome.spills.filter(spill => spill.fund == fund)
    lines.push("fund f{fund} collects {spills.sum(spill => spill.credits).with_commas()}")
    for spill in spills {
      lines.push("{spill.credits.with_commas()} from the overflow of {spill.from}")
    }
  }

  if lines.is_empty() { ["There are no projects."] } else { lines }
}
