import ./allocate { allocate }
import ./model { Outcome, Term, crowded_term }
import ./parse { parse }
import ./report { report }

fn report_on(text: Str) -> Text {
  parsed = parse(text)
  report(parsed, allocate(parsed))
}

test "a cap that's never reached doesn't change a fund's shares" {
  text = `
    pool 6
    project donor request 0 overflow f
    group lab weight 0 cap 5 {
      project p0 request 9
      project p1 request 9
      project p2 request 9
      project p3 request 9
      project p4 request 9
      project p5 request 9
      project p6 request 9
      project p7 request 9
      project p8 request 9
      project p9 request 9
    }
    project out request 99 weight 0
    fund f {
      to p0
      to p1
      to p2
      to p3
      to p4
      to p5
      to p6
      to p7
      to p8
      to p9
      to out weight 10
    }
    `
  expect report_on(text) == """
    Awards
    ======
    recipient      request  floor  cap  award  held back by
    project donor        0      -    -      0  nothing
    group lab           90      -    5      3
      project p0         9      -    -      1  its share of f
      project p1         9      -    -      1  its share of f
      project p2         9      -    -      1  its share of f
      project p3         9      -    -      0  its share of f
      project p4         9      -    -      0  its share of f
      project p5         9      -    -      0  its share of f
      project p6         9      -    -      0  its share of f
      project p7         9      -    -      0  its share of f
      project p8         9      -    -      0  its share of f
      project p9         9      -    -      0  its share of f
    project out         99      -    -      3  its share of f

    6 awarded + 0 unspent = 6 in the pool

    Rounds
    ======
    pool shares 6 by weight
      round 1: 6 over a total weight of 1
        donor  weight 1  offered 6  takes 6

    donor overflows 6 into f

    f shares 6 by weight
      round 1: 6 over a total weight of 20
        p0   weight 1   offered 6/20  takes 1, rounded up
        p1   weight 1   offered 6/20  takes 1, rounded up
        p2   weight 1   offered 6/20  takes 1, rounded up
        p3   weight 1   offered 6/20  takes 0, rounded down
        p4   weight 1   offered 6/20  takes 0, rounded down
        p5   weight 1   offered 6/20  takes 0, rounded down
        p6   weight 1   offered 6/20  takes 0, rounded down
        p7   weight 1   offered 6/20  takes 0, rounded down
        p8   weight 1   offered 6/20  takes 0, rounded down
        p9   weight 1   offered 6/20  takes 0, rounded down
        out  weight 10  offered 3     takes 3

    Sources
    =======
    project donor gets 0
    project p0 gets 1
      1  from f > p0
    project p1 gets 1
      1  from f > p1
    project p2 gets 1
      1  from f > p2
    project p3 gets 0
    project p4 gets 0
    project p5 gets 0
    project p6 gets 0
    project p7 gets 0
    project p8 gets 0
    project p9 gets 0
    project out gets 3
      3  from f > out
    fund f collects 6
      6  from the overflow of donor

    """
}

test "an odd credit that would break a cap passes to the next in order" {
  text = `
    pool 2
    project donor request 0 overflow f
    group lab weight 0 cap 1 {
      project a request 9
      project b request 9
    }
    project c request 9 weight 0
    project d request 9 weight 0
    project e request 9 weight 0
    fund f {
      to a
      to b
      to c
      to d
      to e
    }
    `
  expect report_on(text) == """
    Awards
    ======
    recipient      request  floor  cap  award  held back by
    project donor        0      -    -      0  nothing
    group lab           18      -    1      1
      project a          9      -    -      1  the cap of 1 on lab
      project b          9      -    -      0  the cap of 1 on lab
    project c            9      -    -      1  its share of f
    project d            9      -    -      0  its share of f
    project e            9      -    -      0  its share of f

    2 awarded + 0 unspent = 2 in the pool

    Rounds
    ======
    pool shares 2 by weight
      round 1: 2 over a total weight of 1
        donor  weight 1  offered 2  takes 2

    donor overflows 2 into f

    f shares 2 by weight
      round 1: 2 over a total weight of 5
        a  weight 1  offered 2/5  takes 1, rounded up
        b  weight 1  offered 2/5  takes 0, rounded down by the cap on lab
        c  weight 1  offered 2/5  takes 1, rounded up
        d  weight 1  offered 2/5  takes 0, rounded down
        e  weight 1  offered 2/5  takes 0, rounded down

    Sources
    =======
    project donor gets 0
    project a gets 1
      1  from f > a
    project b gets 0
    project c gets 1
      1  from f > c
    project d gets 0
    project e gets 0
    fund f collects 2
      2  from the overflow of donor

    """
}

// Every award, in the order of a term's nodes.
fn all_awards(account: Account) -> List<Int> {
  var awards: List<Int> = [account.award]
  for member in account.members { awards.append(all_awards(member)) }
  awards
}

fn awards_on(term: Term) -> List<Int> { all_awards(allocate(parse(term.text())).top) }

test "what a fund gives each recipient is less than one credit from its exact share" {
  // Fractions matter most when there are only a few credits.
  drawn = crowded_term(u64(each(0..1000)))
  term = Term { ..drawn, pool: each(3, 5, 8, 12, 20, drawn.pool) }
  awards = awards_on(term)
  start = Outcome {
    awards: awards.map(_ => 0),
    funds: [term.pool],
    left_over: [0],
    left_in_pool: 0,
  }

  for tier in term.exact_shares(start, 0) {
    for i in tier.recipients {
      error =
        model.times(awards[i], tier.weight) - model.times(tier.credits, term.fund_weight(0, i))
      expect -tier.weight < error < tier.weight
    }
  }
}

test "a cap that a fund doesn't fill makes no difference to how it shares" {
  term = crowded_term(u64(each(0..2000)))
  awards = awards_on(term)
  for i, node in term.nodes {
    if node.cap is none or node.cap == awards[i] { continue }
    var uncapped = copy term
    uncapped.nodes[i].cap = none
    expect awards_on(uncapped) == awards
    expect report_on(uncapped.text()).cut_text("Rounds").1
      == report_on(term.text()).cut_text("Rounds").1
  }
}
