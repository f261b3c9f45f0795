import ./allocate { allocate }
import ./generators { crowded_term }
import ./helpers { awards_on, example, report_on }
import ./model { Outcome, Term, Tier }
import ./model_report { without_layout }
import ./model_rules { rules_text }
import ./parse { parse }

test "a cap that's never reached doesn't change a fund's shares" {
  expect report_on(example("funds/cap_never_reached")).contains("project out gets 3\n")
}

test "an odd credit that would break a cap passes to the next in order" {
  lines = without_layout(report_on(example("funds/odd_credit")))
  expect lines.has("b weight 1 offered 2/5 takes 0, rounded down by the cap on lab")
  expect lines.has("c weight 1 offered 2/5 takes 1, rounded up")
}

test "a cap that the exact shares fill ends full, and its odd credits go to the first in it" {
  inside = List.filled_by(10, i => "project p{i} request 9\n").join("")
  targets = List.filled_by(10, i => "to p{i}\n").join("")
  text = "pool 12\nproject donor request 0 overflow f\ngroup lab weight 0 cap 5 \{\n{inside}}\n"
    + "project out request 99 weight 0\nfund f \{\n{targets}to out weight 10\n}"
  [_, lab, out] = allocate(parse(text)).top.members else panic("the pool has three members")
  expect lab.members.map(project => project.award) == [1, 1, 1, 1, 1, 0, 0, 0, 0, 0]
  expect out.award == 7
}

test "someone who's passed over is shown with the nearest cap that the credit would break" {
  (cap, blamed) = each((1, "inner"), (2, "outer"))
  text = "pool 2 overflow f\ngroup outer weight 0 cap 1 \{\ngroup inner cap {cap} \{\n"
    + "project a request 9\nproject b request 9\n}\n}\n"
    + ["c", "d", "e"].map(name => "project {name} request 9 weight 0\n").join("")
    + "fund f \{\nto a\nto b\nto c\nto d\nto e\n}"
  expect without_layout(report_on(text))
    .has("b weight 1 offered 2/5 takes 0, rounded down by the cap on {blamed}")
}

fn tiers_of(term: Term) -> List<Tier> {
  awards = term.nodes.map(_ => 0)
  term.exact_shares(Outcome { awards, funds: [term.pool], left_over: [0], left_in_pool: 0 }, 0)
}

test "what a fund gives each recipient is less than one credit from its exact share" {
  // Fractions matter most when there are only a few credits.
  drawn = crowded_term(u64(each(0..1000)))
  term = Term { ..drawn, pool: each(3, 5, 8, 12, 20, drawn.pool) }
  awards = awards_on(rules_text(term))
  for tier in tiers_of(term) {
    for i in tier.recipients {
      error =
        model.times(awards[i], tier.weight) - model.times(tier.credits, term.fund_weight(0, i))
      expect -tier.weight < error < tier.weight
    }
  }
}

test "a cap that a fund doesn't fill makes no difference to how it shares" {
  term = crowded_term(u64(each(0..2000)))
  awards = awards_on(rules_text(term))
  for i, node in term.nodes {
    if node.cap is none or node.cap == awards[i] { continue }
    var uncapped = copy term
    uncapped.nodes[i].cap = none
    expect awards_on(rules_text(uncapped)) == awards
    expect report_on(rules_text(uncapped)).cut_text("Rounds").1
      == report_on(rules_text(term)).cut_text("Rounds").1
  }
}

// Puts each group's cap just above its exact shares, where only rounding could break it.
fn capped_just_above_shares(take term: Term) -> Term {
  groups = term.indexes()[1..].filter(i => term.nodes[i].request is none)
  for group in groups { term.nodes[group].cap = none }
  tiers = tiers_of(term)
  for group in groups {
    term.nodes[group].cap = 1 + tiers.sum(tier => {
      inside = tier.recipients.filter(i => term.path(i).has(group)).sum(i => term.fund_weight(0, i))
      Int(model.times(tier.credits, inside) / tier.weight)
    })
  }

  term
}

// Everyone ties, so the odd credits crowd into the groups that are declared first.
fn with_equal_weights(take term: Term) -> Term {
  for edit node in term.nodes { node.fund_weights[0] = node.fund_weights[0].map(_ => 1) }
  term
}

test "a crowded fund's awards, limits and rounds are the slow model's" {
  drawn = crowded_term(u64(each(0..1000)))
  term = each(
    drawn,
    Term { ..drawn, pool: 8 },
    capped_just_above_shares(drawn),
    capped_just_above_shares(with_equal_weights(drawn)),
  )
  outcome = term.outcome()
  printed = without_layout(report_on(rules_text(term))).join("\n")
  expect printed.contains(model_report.award_rows(term, outcome).join("\n"))
  expect printed.contains("=\n{model_report.rounds(term, outcome).join("\n")}\nSources")
}

test "crowded terms fill several caps, and pass odd credits on" {
  terms = List.filled_by(1000, seed => crowded_term(u64(seed)))
  expect terms.any(term => report_on(rules_text(term)).count("to fill its cap") > 2)
  tight = (terms + terms.map(with_equal_weights)).map(capped_just_above_shares)
  expect tight.count(term => report_on(rules_text(term)).contains("by the cap on")) > 10
}
