// What the report should say about the model's outcome. Like the model, this calls none of the
// program's code. Columns aren't lined up, so compare by `without_layout`.
import ./model { Outcome, Part, Payment, Sharing, Term, name_of, times }
import ./model_limits { held_back_by }
import ./model_minimums { Ruling, furthest_short, is_short, minimum_of, needing_floor, without }

pub fn without_layout(text: Str) -> List<Text> {
  text.lines().filter(line => not line.is_blank()).map(line => line.words().list().join(" "))
}

fn figure(credits: Int) -> Text {
  if credits > 0 { credits.with_commas() } else { "-" }
}

pub fn award_rows(term: Term, outcome: Outcome, left_out: [Int] = []) -> List<Text> {
  has_column = term.projects().any(i => minimum_of(term, i) > 0)
  term.indexes()[1..].map(i => {
    minimum = if has_column { " {figure(minimum_of(term, i))}" } else { "" }
    floor = figure(term.floor(i))
    cap = term.nodes[i].cap.map(credits => credits.with_commas()) else "-"
    award = term.total(outcome, i).with_commas()
    row = "{term.keyword(i)} n{i} {term.asked(i).with_commas()}{minimum} {floor} {cap} {award}"
    if left_out.has(i) { return "{row} its minimum of{minimum}" }
    if term.nodes[i].request is none {
      row
    } else {
      "{row} {held_back_by(term, outcome, left_out, i)}"
    }
  })
}

pub fn totals(term: Term, outcome: Outcome) -> List<Text> {
  awarded = outcome.awards.sum().with_commas()
  unspent = (outcome.left_in_pool + outcome.funds.sum()).with_commas()
  var lines: List<Text> = [
    "{awarded} awarded + {unspent} unspent = {term.pool.with_commas()} in the pool",
  ]
  for fund, credits in outcome.funds {
    if credits > 0 {
      lines.push("{credits.with_commas()} of the unspent credits stayed in f{fund}")
    }
  }

  lines
}

// Leaves out the column of causes, which shortfalls.tests checks.
pub fn shortfall_rows(term: Term, outcome: Outcome) -> List<Text> {
  var rows = List<Text>()
  for i in term.indexes() {
    promised = min(term.floor(i), term.asked(i))
    award = term.total(outcome, i)
    figures = [promised, award, promised - award].map(n => n.with_commas())
    if award < promised { rows.push("n{i} {figures.join(" ")}") }
  }

  rows
}

pub fn minimums(term: Term, ruling: Ruling) -> List<Text> {
  var lines = List<Text>()
  for i in term.projects() {
    if ruling.left_out.has(i) {
      trial = without(term, ruling.left_out.filter(other => other != i))
      awards = trial.outcome().awards
      furthest = furthest_short(trial, awards) else panic("n{i} would have come back")
      who = if is_short(trial, awards, i) { i } else { furthest }
      lines.push("n{i} is left out: with it, n{who} would get {against_minimum(term, awards, who)}")
    } else if 0 < ruling.outcome.awards[i] < minimum_of(term, i) {
      owner = needing_floor(without(term, ruling.left_out), i) else panic("n{i} is short")
      floor = if owner == i { "its own floor" } else { "the floor of n{owner}" }
      figures = against_minimum(term, ruling.outcome.awards, i)
      lines.push("n{i} is kept for {floor}, and gets {figures}")
    }
  }

  lines
}

fn against_minimum(term: Term, awards: [Int], project: Int) -> Text {
  "{awards[project].with_commas()} of its minimum of {minimum_of(term, project).with_commas()}"
}

fn path_text(term: Term, start: Int, project: Int) -> Text {
  term.path(project).filter(i => i >= start).reversed().map(name_of).join(" > ")
}

fn origin(term: Term, payment: Payment) -> Text {
  project = payment.project
  match payment.stream {
    :floor(start) if start == project => "its own floor"
    :floor(start) => "the floor of {path_text(term, start, project)}"
    :pool => path_text(term, 0, project)
    :fund(fund, start) => "f{fund} > {path_text(term, start, project)}"
    :rest_of(start) => "the rest of {path_text(term, start, project)}"
    :rest_of_pool => "the rest of {path_text(term, 0, project)}"
  }
}

pub fn sources(term: Term, outcome: Outcome) -> List<Text> {
  var lines = List<Text>()
  for project in term.projects() {
    lines.push("project n{project} gets {outcome.awards[project].with_commas()}")
    for payment in outcome.payments.filter(paid => paid.project == project) {
      lines.push("{payment.credits.with_commas()} from {origin(term, payment)}")
    }
  }

  for fund in term.funds() {
    spills = outcome.spills_into(fund)
    set_aside = outcome.set_aside[fund]
    collected = set_aside + spills.sum(spill => spill.credits)
    lines.push("fund f{fund} collects {collected.with_commas()}")
    if set_aside > 0 { lines.push("{set_aside.with_commas()} from its budget") }
    for spill in spills {
      lines.push("{spill.credits.with_commas()} from the overflow of {spill.from}")
    }
  }

  if lines.is_empty() { ["There are no projects."] } else { lines }
}

fn budget_lines(term: Term, outcome: Outcome) -> List<Text> {
  var lines = List<Text>()
  for fund, credits in outcome.set_aside {
    budget = term.budgets.get(fund) else 0
    if budget > 0 {
      lines.push("pool sets aside {credits.with_commas()} for f{fund}")
    }

    if credits < budget {
      short = "{(budget - credits).with_commas()} short of its budget of {budget.with_commas()}"
      lines.push("{short}, because of too small a pool")
    }
  }

  lines
}

pub fn rounds(term: Term, outcome: Outcome) -> List<Text> {
  budgets = budget_lines(term, outcome)
  if budgets.is_empty() and outcome.events.is_empty() { return ["There's nothing to share."] }
  budgets + outcome.events.flat_map(event => match event {
    :sharing(sharing) => sharing_lines(term, sharing)
    :spill(spill) => ["{spill.from} overflows {spill.credits.with_commas()} into f{spill.fund}"]
  })
}

fn heading(sharing: Sharing) -> Text {
  shares = "shares {sharing.credits.with_commas()}"
  match sharing.occasion {
    :fund(fund) => "f{fund} {shares} by weight"
    :filling_cap(node, fund) => "n{node} {shares} by the weights in f{fund}, to fill its cap"
    :completing_by_weight(node, owner) =>
      "n{node} {shares} by weight, to complete the floor of n{owner}"
    :completing_equally(node, owner) =>
      "n{node} {shares} equally, to complete the floor of n{owner}"
    :guarantees(node) => {
      needed = sharing.parts.sum(part => part.limit).with_commas()
      "{name_of(node)} {shares} in proportion to guarantees of {needed}"
    }
    :pouring(node, stream) => "{name_of(node)} {shares} " + match stream {
      :floor(start) => "by weight, toward the floor of n{start}"
      :pool => "by weight"
      :fund(fund, _) => "by weight, from f{fund}"
      :rest_of_pool | :rest_of(0) => "by weight, from the rest of the pool"
      :rest_of(start) => "by weight, from the rest of n{start}"
    }
  }
}

// The model finds its shares without rounds, so they're worked out here, as the README tells them.
fn sharing_lines(term: Term, sharing: Sharing) -> List<Text> {
  var left = sharing.credits
  var still_in = sharing.parts.filter(part => part.weight > 0 and part.limit > 0)
  if sharing.occasion is :guarantees(node) and still_in.all(part => part.share == part.limit) {
    title: List<Text> = ["{name_of(node)} sets aside {left.with_commas()} for guarantees"]
    return title + still_in.map(part => "n{part.node} {part.share.with_commas()}")
  }

  var lines: List<Text> = [heading(sharing)], number = 1
  while left > 0 and not still_in.is_empty() {
    level = Level { credits: left, weight: still_in.sum(part => part.weight) }
    is_last = not still_in.any(part => level.fills(part))
    lines.push(
      "round {number}: {left.with_commas()} over a total weight of {level.weight.with_commas()}"
    )
    for part in still_in {
      offered = "weight {part.weight.with_commas()} offered {level.amount(level.offer(part))}"
      answer = level.answer(part, brim(term, sharing, part), is_last)
      lines.push("{name_of(part.node)} {offered} {answer}")
      if is_last or level.fills(part) { left -= part.share }
    }

    still_in.retain(part => not level.fills(part))
    number += 1
  }

  if left > 0 { lines.push("{left.with_commas()} left over") }
  lines
}

fn brim(term: Term, sharing: Sharing, part: Part) -> Text {
  if sharing.occasion is :guarantees(_) { return "reaches its guarantee" }
  if term.nodes[part.node].request == part.had + part.share { return "reaches its request" }
  if term.nodes[part.node].cap == part.had + part.share { "reaches its cap" } else { "fills up" }
}

// What a round shares, and over how much weight. Its exact amounts are numerators over that weight.
data Level { credits: Int, weight: Int }

fn Level.offer(self, part: Part) -> i128 { times(@credits, part.weight) }

fn Level.fills(self, part: Part) -> Bool { @offer(part) >= times(part.limit, @weight) }

fn Level.amount(self, numerator: i128) -> Text {
  whole = Int(numerator / @weight)
  over = Int(numerator % @weight)
  var words = List<Text>()
  if whole > 0 { words.push(whole.with_commas()) }
  if over > 0 { words.push("{over.with_commas()}/{@weight.with_commas()}") }
  words.join(" ")
}

fn Level.answer(self, part: Part, at_brim: Str, is_last: Bool) -> Text {
  takes = "takes {part.share.with_commas()}"
  spare = @offer(part) - times(part.share, @weight)
  if @fills(part) and spare == 0 { return "{takes} and {at_brim}" }
  if @fills(part) { return "{takes} and {at_brim}, freeing {@amount(spare)}" }
  if not is_last { return "has room for more" }
  if part.stopped_by is some(group) { return "{takes}, rounded down by the cap on n{group}" }
  if spare == 0 { takes } else { "{takes}, rounded {if spare > 0 { "down" } else { "up" }}" }
}
