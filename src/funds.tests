import ./allocate { allocate }
import ./helpers { all_awards, report_on }
import ./model { Outcome, Term, Tier, crowded_term }
import ./model_report { without_layout }
import ./parse { parse }

test "a cap that's never reached doesn't change a fund's shares" {
  text = `
    pool 6
    project donor request 0 overflow f
    group lab weight 0 cap 5 {
      project p0 request 9
      project p1 request 9
      project p2 request 9
      project p3 request 9
      project p4 request 9
      project p5 request 9
      project p6 request 9
      project p7 request 9
      project p8 request 9
      project p9 request 9
    }
    project out request 99 weight 0
    fund f {
      to p0
      to p1
      to p2
      to p3
      to p4
      to p5
      to p6
      to p7
      to p8
      to p9
      to out weight 10
    }
    `
  expect report_on(text) == """
    Awards
    ======
    recipient      request  floor  cap  award  held back by
    project donor        0      -    -      0  nothing
    group lab           90      -    5      3
      project p0         9      -    -      1  its share of f
      project p1         9      -    -      1  its share of f
      project p2         9      -    -      1  its share of f
      project p3         9      -    -      0  its share of f
      project p4         9      -    -      0  its share of f
      project p5         9      -    -      0  its share of f
      project p6         9      -    -      0  its share of f
      project p7         9      -    -      0  its share of f
      project p8         9      -    -      0  its share of f
      project p9         9      -    -      0  its share of f
    project out         99      -    -      3  its share of f

    6 awarded + 0 unspent = 6 in the pool

    Rounds
    ======
    pool shares 6 by weight
      round 1: 6 over a total weight of 1
        donor  weight 1  offered 6  takes 6

    donor overflows 6 into f

    f shares 6 by weight
      round 1: 6 over a total weight of 20
        p0   weight 1   offered 6/20  takes 1, rounded up
        p1   weight 1   offered 6/20  takes 1, rounded up
        p2   weight 1   offered 6/20  takes 1, rounded up
        p3   weight 1   offered 6/20  takes 0, rounded down
        p4   weight 1   offered 6/20  takes 0, rounded down
        p5   weight 1   offered 6/20  takes 0, rounded down
        p6   weight 1   offered 6/20  takes 0, rounded down
        p7   weight 1   offered 6/20  takes 0, rounded down
        p8   weight 1   offered 6/20  takes 0, rounded down
        p9   weight 1   offered 6/20  takes 0, rounded down
        out  weight 10  offered 3     takes 3

    Sources
    =======
    project donor gets 0
    project p0 gets 1
      1  from f > p0
    project p1 gets 1
      1  from f > p1
    project p2 gets 1
      1  from f > p2
    project p3 gets 0
    project p4 gets 0
    project p5 gets 0
    project p6 gets 0
    project p7 gets 0
    project p8 gets 0
    project p9 gets 0
    project out gets 3
      3  from f > out
    fund f collects 6
      6  from the overflow of donor

    """
}

test "an odd credit that would break a cap passes to the next in order" {
  text = `
    pool 2
    project donor request 0 overflow f
    group lab weight 0 cap 1 {
      project a request 9
      project b request 9
    }
    project c request 9 weight 0
    project d request 9 weight 0
    project e request 9 weight 0
    fund f {
      to a
      to b
      to c
      to d
      to e
    }
    `
  expect report_on(text) == """
    Awards
    ======
    recipient      request  floor  cap  award  held back by
    project donor        0      -    -      0  nothing
    group lab           18      -    1      1
      project a          9      -    -      1  the cap of 1 on lab
      project b          9      -    -      0  the cap of 1 on lab
    project c            9      -    -      1  its share of f
    project d            9      -    -      0  its share of f
    project e            9      -    -      0  its share of f

    2 awarded + 0 unspent = 2 in the pool

    Rounds
    ======
    pool shares 2 by weight
      round 1: 2 over a total weight of 1
        donor  weight 1  offered 2  takes 2

    donor overflows 2 into f

    f shares 2 by weight
      round 1: 2 over a total weight of 5
        a  weight 1  offered 2/5  takes 1, rounded up
        b  weight 1  offered 2/5  takes 0, rounded down by the cap on lab
        c  weight 1  offered 2/5  takes 1, rounded up
        d  weight 1  offered 2/5  takes 0, rounded down
        e  weight 1  offered 2/5  takes 0, rounded down

    Sources
    =======
    project donor gets 0
    project a gets 1
      1  from f > a
    project b gets 0
    project c gets 1
      1  from f > c
    project d gets 0
    project e gets 0
    fund f collects 2
      2  from the overflow of donor

    """
}

test "a cap that the exact shares fill ends full, and its odd credits go to the first in it" {
  inside = List.filled_by(10, i => "project p{i} request 9\n").join("")
  targets = List.filled_by(10, i => "to p{i}\n").join("")
  text = "pool 12\nproject donor request 0 overflow f\ngroup lab weight 0 cap 5 \{\n{inside}}\n"
    + "project out request 99 weight 0\nfund f \{\n{targets}to out weight 10\n}"
  [_, lab, out] = allocate(parse(text)).top.members else panic("the pool has three members")
  expect lab.members.map(project => project.award) == [1, 1, 1, 1, 1, 0, 0, 0, 0, 0]
  expect out.award == 7
}

test "someone who's passed over is shown with the nearest cap that the credit would break" {
  (cap, blamed) = each((1, "inner"), (2, "outer"))
  text = "pool 2 overflow f\ngroup outer weight 0 cap 1 \{\ngroup inner cap {cap} \{\n"
    + "project a request 9\nproject b request 9\n}\n}\n"
    + ["c", "d", "e"].map(name => "project {name} request 9 weight 0\n").join("")
    + "fund f \{\nto a\nto b\nto c\nto d\nto e\n}"
  expect without_layout(report_on(text))
    .has("b weight 1 offered 2/5 takes 0, rounded down by the cap on {blamed}")
}

fn awards_on(term: Term) -> List<Int> { all_awards(allocate(parse(term.text())).top) }

fn tiers_of(term: Term) -> List<Tier> {
  awards = term.nodes.map(_ => 0)
  term.exact_shares(Outcome { awards, funds: [term.pool], left_over: [0], left_in_pool: 0 }, 0)
}

test "what a fund gives each recipient is less than one credit from its exact share" {
  // Fractions matter most when there are only a few credits.
  drawn = crowded_term(u64(each(0..1000)))
  term = Term { ..drawn, pool: each(3, 5, 8, 12, 20, drawn.pool) }
  awards = awards_on(term)
  for tier in tiers_of(term) {
    for i in tier.recipients {
      error =
        model.times(awards[i], tier.weight) - model.times(tier.credits, term.fund_weight(0, i))
      expect -tier.weight < error < tier.weight
    }
  }
}

test "a cap that a fund doesn't fill makes no difference to how it shares" {
  term = crowded_term(u64(each(0..2000)))
  awards = awards_on(term)
  for i, node in term.nodes {
    if node.cap is none or node.cap == awards[i] { continue }
    var uncapped = copy term
    uncapped.nodes[i].cap = none
    expect awards_on(uncapped) == awards
    expect report_on(uncapped.text()).cut_text("Rounds").1
      == report_on(term.text()).cut_text("Rounds").1
  }
}

// Puts each group's cap just above its exact shares, where only rounding could break it.
fn with_tight_caps(take term: Term) -> Term {
  groups = term.indexes()[1..].filter(i => term.nodes[i].request is none)
  for group in groups { term.nodes[group].cap = none }
  tiers = tiers_of(term)
  for group in groups {
    term.nodes[group].cap = 1 + tiers.sum(tier => {
      inside = tier.recipients.filter(i => term.path(i).has(group)).sum(i => term.fund_weight(0, i))
      Int(model.times(tier.credits, inside) / tier.weight)
    })
  }

  term
}

// Everyone ties, so the odd credits crowd into the groups that are declared first.
fn with_equal_weights(take term: Term) -> Term {
  for edit node in term.nodes { node.fund_weights[0] = node.fund_weights[0].map(_ => 1) }
  term
}

test "a crowded fund's awards, limits and rounds are the slow model's" {
  drawn = crowded_term(u64(each(0..1000)))
  term = each(
    drawn,
    Term { ..drawn, pool: 8 },
    with_tight_caps(drawn),
    with_tight_caps(with_equal_weights(drawn)),
  )
  outcome = term.outcome()
  printed = without_layout(report_on(term.text())).join("\n")
  expect printed.contains(model_report.award_rows(term, outcome).join("\n"))
  expect printed.contains("=\n{model_report.rounds(term, outcome).join("\n")}\nSources")
}

test "crowded terms fill several caps, and pass odd credits on" {
  terms = List.filled_by(1000, seed => crowded_term(u64(seed)))
  expect terms.any(term => report_on(term.text()).count("to fill its cap") > 2)
  tight = (terms + terms.map(with_equal_weights)).map(with_tight_caps)
  expect tight.count(term => report_on(term.text()).contains("by the cap on")) > 10
}
