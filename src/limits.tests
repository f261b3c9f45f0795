import ./helpers { report_on }
import ./model {
  Outcome, Term, name_of, random_term, term_with_floors, term_with_tight_caps, term_without_ties,
}
import ./parse { parse }
import ./selection { select }

fn capped_above(term: Term, project: Int, owner: Str, cap: Int) -> Int {
  term.path(project).first_where(node => name_of(node) == owner and term.nodes[node].cap == cap)
    else panic("{owner} has no cap of {cap} above n{project}")
}

// Since every project that's short has one of these limits, no credits are left where they could
// have reached it.
test "every project that's short has a limit, and that limit is real" {
  term = random_term(u64(each(0..2000)))  // It takes this many to reach the rarest limit often.
  outcome = term.outcome()
  parsed = parse(term.text())
  found = limits(parsed, select(parsed))
  for project, node in term.nodes {
    request = node.request else continue
    expect found.has(name_of(project)) == (outcome.awards[project] < request)
    limit = found.get(name_of(project)) else continue
    var sources = term.sources_reaching(outcome, project)
    if term.has_cut_floor(outcome, project) { sources["pool"] = term.pool - term.total(outcome, 0) }
    match limit {
      :minimum(_) => panic("these terms have no minimums")
      :cap(owner, cap) => {
        group = capped_above(term, project, owner, cap)
        expect term.total(outcome, group) == cap
        expect term.sum_in(outcome.after_pool, group) == cap
          or term.chances(outcome, project).any(awards => term.sum_in(awards, group) == cap)
      }
      :cap_with_overflow(owner, cap) => {
        group = capped_above(term, project, owner, cap)
        expect sources.has("pool")
        expect term.chances(outcome, project).all(awards => term.sum_in(awards, group) < cap)
        expect term.indexes()
          .any(i => term.nodes[i].route is not none and term.path(i)[1..].has(group))
        expect sources.all((_, left_over) => left_over == 0)
      }
      :no_weight(owner) => {
        expect sources.is_empty()
        expect term.path(project).any(i => name_of(i) == owner and term.nodes[i].weight == 0)
      }
      :share_of(names) => {
        expect not names.is_empty() and names.sorted() == sources.keys().sorted()
        expect sources.all((_, left_over) => left_over == 0)
      }
    }
  }
}

// Whether a change to the rules gives the project more than rounding could.
fn gains(project: Int, before: Term, after: Term) -> Bool {
  after.outcome().awards[project] > before.outcome().awards[project] + 10
}

fn with_cap(term: Term, node: Int, cap: Int?) -> Term {
  var changed = copy term
  changed.nodes[node].cap = cap
  changed
}

// This asks what the committee would find if it acted on the report, and not how a limit is chosen.
// It's about projects that have one source. With several, what a cap turns away from one source can
// come back by another, so raising a cap that did stop credits may not help.
test "no cap is blamed where raising it wouldn't help, and a larger pool would" {
  drawn = term_without_ties(u64(each(0..1000)))
  keeps_routes = each(false, true)
  for group in drawn.indexes()[1..].filter(i => drawn.nodes[i].request is none) {
    // Without routes at or above the group, what its cap turns away can stay in the pool. With
    // them, it's shared again before it's sent.
    var uncapped = with_cap(drawn, group, none)
    if not keeps_routes {
      for i in drawn.path(group) { uncapped.nodes[i].route = none }
    }

    uncapped.pool = min(drawn.pool, model.largest / 10)

    // The closest calls are a cap near to what the group would get anyway, and a pool that only
    // just runs out.
    usual = uncapped.total(uncapped.outcome(), group)
    for tenths in [9, 11] {
      term = with_cap(uncapped, group, usual * tenths / 10)
      check_blamed_caps(term)
      left = term.outcome().left_in_pool
      if left > 0 {
        check_blamed_caps(Term { ..term, pool: (term.pool - left) / 100 * 99 })
      }
    }
  }
}

fn check_blamed_caps(term: Term) {
  outcome = term.outcome()
  parsed = parse(term.text())
  found = limits(parsed, select(parsed))
  for project in term.projects().filter(i => term.sources_reaching(outcome, i).size == 1) {
    limit = found.get(name_of(project)) else continue
    (:cap(owner, cap) | :cap_with_overflow(owner, cap)) = limit else continue
    raised = with_cap(term, capped_above(term, project, owner, cap), cap + 1_000_000)
    larger = Term { ..term, pool: term.pool + 1_000_000 }
    expect not gains(project, term, larger) or gains(project, term, raised)
  }
}

fn paid_by_floor(outcome: Outcome, owner: Int, project: Int) -> Int {
  outcome.payments
    .filter(paid => paid.project == project and paid.stream == :floor(owner))
    .sum(paid => paid.credits)
}

test "no weight of 0 is blamed where more credits would have come through the project's floors" {
  term = term_with_floors(u64(each(0..1000)))
  outcome = term.outcome()
  parsed = parse(term.text())
  found = limits(parsed, select(parsed))
  for project in term.projects().filter(i => found.get(name_of(i)) is some(:no_weight(_))) {
    for owner in term.path(project) {
      paid = paid_by_floor(outcome, owner, project)
      if owner != project and paid == 0 { continue }
      var freed = Term { ..term, pool: model.largest }
      for i in term.path(owner) { freed.nodes[i].cap = none }
      expect paid_by_floor(freed.outcome(), owner, project) == paid
    }
  }
}

test "no group's cap is blamed unless a cut floor, the pool or a fund with credits reaches inside" {
  seed = u64(each(0..1000))
  for term in [random_term(seed), term_with_floors(seed)] {
    outcome = term.outcome()
    parsed = parse(term.text())
    found = limits(parsed, select(parsed))
    for project in term.projects() {
      some(:cap(owner, _) | :cap_with_overflow(owner, _)) =
        found.get(name_of(project)) else continue
      if owner == name_of(project) or term.has_cut_floor(outcome, project) { continue }
      sources = term.sources_reaching(outcome, project)
      expect sources.has("pool") or term.funds().any(fund => {
        sources.has("f{fund}")
          and (outcome.set_aside[fund] > 0 or not outcome.spills_into(fund).is_empty())
      })
    }
  }
}

// The caps inside go too, since they may happen to add up to the same amount.
test "a cap that overflow used up is only blamed if the group lets in more without it" {
  term = term_with_tight_caps(u64(each(0..1000)))
  parsed = parse(term.text())
  found = limits(parsed, select(parsed))
  for project in term.projects() {
    some(:cap_with_overflow(owner, cap)) = found.get(name_of(project)) else continue
    group = capped_above(term, project, owner, cap)
    expect term.without_caps(group).outcome().let_in(group) > cap
  }
}

test "generated terms run into every kind of limit" {
  var kinds = Set<Text>()
  for seed in 0..500 {
    parsed = parse(random_term(u64(seed)).text())
    for _, limit in limits(parsed, select(parsed)) { kinds.add("{limit}".cut('(').0) }
  }

  expect kinds.size == 4
}

test "a cap that cuts a floor is blamed, and not a weight of 0" {
  text = `
    pool 1000
    group g cap 60 {
      project a request 100 floor 100 weight 0
    }
    `
  expect report_on(text) == """
    Awards
    ======
    recipient    request  floor  cap  award  held back by
    group g          100      -   60     60
      project a      100    100    -     60  the cap of 60 on g

    60 awarded + 940 unspent = 1,000 in the pool

    Unmet guarantees
    ================
    recipient  guarantee  award  short by  because of
    a                100     60        40  the cap of 60 on g

    Rounds
    ======
    pool sets aside 60 for guarantees
        g  60

    g shares 60 in proportion to guarantees of 100
      round 1: 60 over a total weight of 100
        a  weight 100  offered 60  takes 60

    pool shares 940 by weight
      940 left over

    Sources
    =======
    project a gets 60
      60  from its own floor

    """
}

test "a pool that cuts a floor is blamed, except for a project that the floor didn't pay" {
  text = `
    pool 100
    project a request 100 floor 100 weight 0
    group g floor 100 weight 0 {
      project b request 100
      project c request 100 weight 0
    }
    `
  expect report_on(text) == """
    Awards
    ======
    recipient    request  floor  cap  award  held back by
    project a        100    100    -     50  its share of pool
    group g          200    100    -     50
      project b      100      -    -     50  its share of pool
      project c      100      -    -      0  the weight of 0 on c

    100 awarded + 0 unspent = 100 in the pool

    Unmet guarantees
    ================
    recipient  guarantee  award  short by  because of
    a                100     50        50  too small a pool
    g                100     50        50  too small a pool

    Rounds
    ======
    pool shares 100 in proportion to guarantees of 200
      round 1: 100 over a total weight of 200
        a  weight 100  offered 50  takes 50
        g  weight 100  offered 50  takes 50

    g shares 50 by weight, toward the floor of g
      round 1: 50 over a total weight of 1
        b  weight 1  offered 50  takes 50

    Sources
    =======
    project a gets 50
      50  from its own floor
    project b gets 50
      50  from the floor of g > b
    project c gets 0

    """
}

test "a full cap isn't blamed for a project whose only source is an empty fund" {
  text = `
    pool 100
    group g cap 50 {
      project a request 100
      project b request 100 weight 0
    }
    project c request 100
    fund f {
      to b
    }
    `
  expect report_on(text) == """
    Awards
    ======
    recipient    request  floor  cap  award  held back by
    group g          200      -   50     50
      project a      100      -    -     50  the cap of 50 on g
      project b      100      -    -      0  its share of f
    project c        100      -    -     50  its share of pool

    100 awarded + 0 unspent = 100 in the pool

    Rounds
    ======
    pool shares 100 by weight
      round 1: 100 over a total weight of 2
        g  weight 1  offered 50  takes 50 and reaches its cap
        c  weight 1  offered 50  has room for more
      round 2: 50 over a total weight of 1
        c  weight 1  offered 50  takes 50

    g shares 50 by weight
      round 1: 50 over a total weight of 1
        a  weight 1  offered 50  takes 50

    Sources
    =======
    project a gets 50
      50  from pool > g > a
    project b gets 0
    project c gets 50
      50  from pool > c
    fund f collects 0

    """
}

test "a cap that overflow used up isn't blamed if it was offered no more than that" {
  text = `
    pool 1000
    faculty science cap 500 overflow spare {
      project a request 50 overflow spare
      project b request 1000
    }
    project c request 1000
    fund spare
    `
  expect report_on(text) == """
    Awards
    ======
    recipient        request  floor  cap  award  held back by
    faculty science    1,050      -  500    300
      project a           50      -    -     50  nothing
      project b        1,000      -    -    250  its share of pool
    project c          1,000      -    -    500  its share of pool

    800 awarded + 200 unspent = 1,000 in the pool
    200 of the unspent credits stayed in spare

    Rounds
    ======
    pool shares 1,000 by weight
      round 1: 1,000 over a total weight of 2
        science  weight 1  offered 500  takes 500
        c        weight 1  offered 500  takes 500

    science shares 500 by weight
      round 1: 500 over a total weight of 2
        a  weight 1  offered 250  takes 250
        b  weight 1  offered 250  takes 250

    a overflows 200 into spare

    Sources
    =======
    project a gets 50
      50  from pool > science > a
    project b gets 250
      250  from pool > science > b
    project c gets 500
      500  from pool > c
    fund spare collects 200
      200  from the overflow of a

    """
}

test "a cap that overflow used up is blamed if it kept credits out" {
  text = `
    pool 1200
    faculty science cap 500 {
      project a request 50 overflow spare
      project b request 1000
    }
    project c request 1000
    fund spare
    `
  expect report_on(text) == """
    Awards
    ======
    recipient        request  floor  cap  award  held back by
    faculty science    1,050      -  500    300
      project a           50      -    -     50  nothing
      project b        1,000      -    -    250  the cap of 500 on science, part of which overflowed
    project c          1,000      -    -    700  its share of pool

    1,000 awarded + 200 unspent = 1,200 in the pool
    200 of the unspent credits stayed in spare

    Rounds
    ======
    pool shares 1,200 by weight
      round 1: 1,200 over a total weight of 2
        science  weight 1  offered 600  takes 500 and reaches its cap, freeing 100
        c        weight 1  offered 600  has room for more
      round 2: 700 over a total weight of 1
        c  weight 1  offered 700  takes 700

    science shares 500 by weight
      round 1: 500 over a total weight of 2
        a  weight 1  offered 250  takes 250
        b  weight 1  offered 250  takes 250

    a overflows 200 into spare

    Sources
    =======
    project a gets 50
      50  from pool > science > a
    project b gets 250
      250  from pool > science > b
    project c gets 700
      700  from pool > c
    fund spare collects 200
      200  from the overflow of a

    """
}
