import ./generators { random_term, term_with_floors, term_with_tight_caps, term_without_ties }
import ./helpers { example, section_of }
import ./model { Outcome, Term, name_of }
import ./model_limits { chances_of, has_cut_floor, sources_reaching, without_caps }
import ./model_report { without_layout }
import ./model_rules { rules_text }
import ./parse { parse }
import ./selection { select }

// What the report says held a project back.
fn limit_on(project: Str, text: Str) -> Text {
  row = without_layout(section_of("Awards", text))
      .first_where(line => line.starts_with("project {project} "))
    else panic("it has a row")
  row.words().list()[6..].join(" ")
}

test "each kind of limit is named" {
  text = `
    pool 100
    group g cap 20 {
      project a request 2 overflow common
      project b request 99
    }
    group z weight 0 {
      project c request 99
      project d request 99
    }
    project e request 99 cap 5
    project f request 99
    fund common {
      to d
      to f
    }
    `
  expect section_of("Awards", text) == """
    recipient    request  floor  cap  award  held back by
    group g          101      -   20     12
      project a        2      -    -      2  nothing
      project b       99      -    -     10  the cap of 20 on g, part of which overflowed
    group z          198      -    -      4
      project c       99      -    -      0  the weight of 0 on z
      project d       99      -    -      4  its share of common
    project e         99      -    5      5  the cap of 5 on e
    project f         99      -    -     79  its share of pool and common

    100 awarded + 0 unspent = 100 in the pool
    """
}

test "a cap that cuts a floor is blamed, and not a weight of 0" {
  expect limit_on("a", example("limits/cap_cuts_floor")) == "the cap of 60 on g"
}

test "a pool that cuts a floor is blamed, except for a project that the floor didn't pay" {
  text = example("limits/pool_cuts_floor")
  expect limit_on(each("a", "b"), text) == "its share of pool"
  expect limit_on("c", text) == "the weight of 0 on c"
}

test "a full cap isn't blamed for a project whose only source is an empty fund" {
  expect limit_on("b", example("limits/empty_fund")) == "its share of f"
}

test "a cap that overflow used up isn't blamed if it was offered no more than that" {
  expect limit_on("b", example("limits/cap_keeps_nothing_out")) == "its share of pool"
}

test "a cap that overflow used up is blamed if it kept credits out" {
  expect limit_on("b", example("limits/cap_keeps_credits_out"))
    == "the cap of 500 on science, part of which overflowed"
}

test "a project is held back by its share if a sender's rest runs out below the cap" {
  expect limit_on("b", example("limits/rest_runs_out")) == "its share of pool"
}

// a gets 30 with or without the cap.
test "a cap isn't blamed if it only filled up after a project's last chance of credits" {
  text = `
    pool 60
    group g cap 40 {
      project a request 99
      project b request 99 weight 0
    }
    project idle request 0 overflow common
    fund common {
      to b
    }
    `
  expect limit_on("a", text) == "its share of pool"
  expect limit_on("b", text) == "the cap of 40 on g"
}

test "a later fund is a chance of credits only if it has some" {
  start = `
    pool 60
    group g cap 40 {
      project a request 99
      project b request 99 weight 0
    }
    project idle request 0 overflow first
    `
  funds = "\{\nto b\n}\nfund second \{\nto a\n}"
  expect limit_on("a", "{start}\nfund first {funds}") == "its share of pool and second"
  expect limit_on("a", "{start}\nfund first overflow second {funds}") == "the cap of 40 on g"
}

test "a cap that overflow used up is still blamed for that, after a fund for others fills it" {
  text = `
    pool 100
    group g cap 40 {
      project a request 5 overflow common
      project b request 99
      project c request 99 weight 0
    }
    project d request 99
    fund common {
      to c
    }
    `
  expect limit_on("b", text) == "the cap of 40 on g, part of which overflowed"
  expect limit_on("c", text) == "the cap of 40 on g"
}

// b gets 30, and would get only 25 without the cap.
test "a cap isn't blamed if it still had room when the rest of the pool ran out" {
  text = `
    pool 50
    group g cap 40 {
      project a request 5 overflow reserve
      project b request 99
    }
    fund reserve
    `
  expect limit_on("b", text) == "its share of pool"
}

// b would get no more from a slightly larger pool, or with a higher cap on g.
test "a cap above a sender is still blamed if it's why the sender's rest ran out" {
  text = `
    pool 200
    faculty f cap 50 {
      group g cap 40 overflow reserve {
        project a request 5 overflow reserve
        project b request 99
      }
    }
    project c request 500
    fund reserve
    `
  expect limit_on("b", text) == "the cap of 50 on f, part of which overflowed"
}

test "a cut floor counts the pool among a project's sources, ahead of its funds" {
  text = "pool 60\nproject a request 100 floor 100 weight 0\nfund f \{\nto a\n}"
  expect limit_on("a", text) == "its share of pool and f"
}

test "a weight of 0 is still blamed if the floor that paid the project is met" {
  text = `
    pool 100
    faculty f floor 90 cap 60 {
      project a request 99 floor 10 weight 0
      project b request 99
    }
    `
  expect limit_on("a", text) == "the weight of 0 on a"
}

test "empty funds come after a project's own cap and a cut floor, and one with credits isn't empty" {
  start =
    "pool 100\ngroup g cap 50 \{\nproject a request 99 floor 50\nproject b request 99 weight 0"
  empty = "}\nfund f \{\nto b\n}\nfund e \{\nto b\n}"
  expect limit_on("b", "{start}\n{empty}") == "its share of f and e"
  expect limit_on("b", "{start} cap 0\n{empty}") == "the cap of 0 on b"
  expect limit_on("b", "{start} floor 9\n{empty}") == "the cap of 50 on g"
  expect limit_on("b", "{start}\n{empty.replace("fund e", "fund e budget 1")}")
    == "the cap of 50 on g"
}

const science = `
  group science cap 500 {
    project a request 50 overflow spare
    project b request 1000
  }
  `
const science_cap = "the cap of 500 on science, part of which overflowed"

fn limit_on_b(pool: Int, recipients: Str) -> Text {
  limit_on("b", "pool {pool}\n{recipients}\nfund spare")
}

test "a cap that's offered just what it lets in keeps credits out only if a later round has more" {
  expect limit_on_b(1000, "{science}\nproject c request 1000") == "its share of pool"
  expect limit_on_b(1500, "{science}\nproject c request 1000\nproject d request 400") == science_cap
}

test "a cap keeps an odd credit out only if rounding would have given it to the group" {
  expect limit_on_b(1001, "{science}\nproject c request 1000") == science_cap
  expect limit_on_b(1001, "project c request 1000\n{science}") == "its share of pool"
}

test "a cap can keep credits out of the faculty around it, unless that has a cap that does" {
  rest = "\{\n{science}\n}\nproject c request 1000"
  expect limit_on_b(1000, "faculty f {rest}") == "its share of pool"
  expect limit_on_b(1200, "faculty f {rest}") == science_cap
  expect limit_on_b(1200, "faculty f cap 501 {rest}") == science_cap
  expect limit_on_b(1200, "faculty f cap 500 {rest}")
    == "the cap of 500 on f, part of which overflowed"
}

test "a budget that gets nothing doesn't put the blame on a cap that filled before its turn" {
  text = `
    pool 10
    group g cap 10 {
      project a request 99
      project b request 99
    }
    fund first budget 10 {
      to a
    }
    fund second budget 10 {
      to b
    }
    `
  expect limit_on("b", text) == "its share of pool and second"
}

// The tests from here on are of generated terms.
fn limits_in(term: Term) -> Map<Text, Limit> {
  parsed = parse(rules_text(term))
  limits(parsed, select(parsed))
}

fn capped_above(term: Term, project: Int, owner: Str, cap: Int) -> Int {
  term.path(project).first_where(node => name_of(node) == owner and term.nodes[node].cap == cap)
    else panic("{owner} has no cap of {cap} above n{project}")
}

// Since every project that's short has one of these limits, no credits are left where they could
// have reached it.
test "every project that's short has a limit, and that limit is real" {
  term = random_term(u64(each(0..2000)))  // It takes this many to reach the rarest limit often.
  outcome = term.outcome()
  found = limits_in(term)
  for project, node in term.nodes {
    request = node.request else continue
    expect found.has(name_of(project)) == (outcome.awards[project] < request)
    limit = found.get(name_of(project)) else continue
    var sources = sources_reaching(term, outcome, project)
    if has_cut_floor(term, outcome, project) {
      sources["pool"] = term.pool - term.total(outcome, 0)
    }

    match limit {
      :minimum(_) => panic("these terms have no minimums")
      :cap(owner, cap) => {
        group = capped_above(term, project, owner, cap)
        expect term.total(outcome, group) == cap
        expect term.sum_in(outcome.after_pool, group) == cap
          or chances_of(term, outcome, project).any(awards => term.sum_in(awards, group) == cap)
      }
      :cap_with_overflow(owner, cap) => {
        group = capped_above(term, project, owner, cap)
        expect sources.has("pool")
        expect chances_of(term, outcome, project).all(awards => term.sum_in(awards, group) < cap)
        expect term.indexes()
          .any(i => term.nodes[i].route is not none and term.path(i)[1..].has(group))
        expect sources.all((_, left_over) => left_over == 0)
      }
      :no_weight(owner) => {
        expect sources.is_empty()
        expect term.path(project).any(i => name_of(i) == owner and term.nodes[i].weight == 0)
      }
      :small_pool(funds) => {
        expect (funds + ["pool"]).sorted() == sources.keys().sorted()
        expect sources.all((_, left_over) => left_over == 0)
      }
      :empty_funds(names) | :share_of(names) => {
        expect not names.is_empty() and names.sorted() == sources.keys().sorted()
        expect sources.all((_, left_over) => left_over == 0)
      }
    }
  }
}

// Whether a change to the rules gives the project more than rounding could.
fn gains(project: Int, before: Term, after: Term) -> Bool {
  after.outcome().awards[project] > before.outcome().awards[project] + 10
}

fn with_cap(term: Term, node: Int, cap: Int?) -> Term {
  var changed = copy term
  changed.nodes[node].cap = cap
  changed
}

// This asks what the committee would find if it acted on the report, and not how a limit is chosen.
// It's about projects that have one source. With several, what a cap turns away from one source can
// come back by another, so raising a cap that did stop credits may not help.
test "no cap is blamed where raising it wouldn't help, and a larger pool would" {
  drawn = term_without_ties(u64(each(0..1000)))
  keeps_routes = each(false, true)
  for group in drawn.indexes()[1..].filter(i => drawn.nodes[i].request is none) {
    // Without routes at or above the group, what its cap turns away can stay in the pool. With
    // them, it's shared again before it's sent.
    var uncapped = with_cap(drawn, group, none)
    if not keeps_routes {
      for i in drawn.path(group) { uncapped.nodes[i].route = none }
    }

    uncapped.pool = min(drawn.pool, model.largest / 10)

    // The closest calls are a cap near to what the group would get anyway, and a pool that only
    // just runs out.
    usual = uncapped.total(uncapped.outcome(), group)
    for tenths in [9, 11] {
      term = with_cap(uncapped, group, usual * tenths / 10)
      check_blamed_caps(term)
      left = term.outcome().left_in_pool
      if left > 0 {
        check_blamed_caps(Term { ..term, pool: (term.pool - left) / 100 * 99 })
      }
    }
  }
}

fn check_blamed_caps(term: Term) {
  outcome = term.outcome()
  found = limits_in(term)
  for project in term.projects().filter(i => sources_reaching(term, outcome, i).size == 1) {
    limit = found.get(name_of(project)) else continue
    (:cap(owner, cap) | :cap_with_overflow(owner, cap)) = limit else continue
    raised = with_cap(term, capped_above(term, project, owner, cap), cap + 1_000_000)
    larger = Term { ..term, pool: term.pool + 1_000_000 }
    expect not gains(project, term, larger) or gains(project, term, raised)
  }
}

fn paid_by_floor(outcome: Outcome, owner: Int, project: Int) -> Int {
  outcome.payments
    .filter(paid => paid.project == project and paid.stream == :floor(owner))
    .sum(paid => paid.credits)
}

test "no weight of 0 is blamed where more credits would have come through the project's floors" {
  term = term_with_floors(u64(each(0..1000)))
  outcome = term.outcome()
  found = limits_in(term)
  for project in term.projects().filter(i => found.get(name_of(i)) is some(:no_weight(_))) {
    for owner in term.path(project) {
      paid = paid_by_floor(outcome, owner, project)
      if owner != project and paid == 0 { continue }
      var freed = Term { ..term, pool: model.largest }
      for i in term.path(owner) { freed.nodes[i].cap = none }
      expect paid_by_floor(freed.outcome(), owner, project) == paid
    }
  }
}

test "no group's cap is blamed unless a cut floor, the pool or a fund with credits reaches inside" {
  seed = u64(each(0..1000))
  for term in [random_term(seed), term_with_floors(seed)] {
    outcome = term.outcome()
    found = limits_in(term)
    for project in term.projects() {
      some(:cap(owner, _) | :cap_with_overflow(owner, _)) =
        found.get(name_of(project)) else continue
      if owner == name_of(project) or has_cut_floor(term, outcome, project) { continue }
      sources = sources_reaching(term, outcome, project)
      expect sources.has("pool") or term.funds().any(fund => {
        sources.has("f{fund}")
          and (outcome.set_aside[fund] > 0 or not outcome.spills_into(fund).is_empty())
      })
    }
  }
}

// The caps inside go too, since they may happen to add up to the same amount.
test "a cap that overflow used up is only blamed if the group lets in more without it" {
  term = term_with_tight_caps(u64(each(0..1000)))
  found = limits_in(term)
  for project in term.projects() {
    some(:cap_with_overflow(owner, cap)) = found.get(name_of(project)) else continue
    group = capped_above(term, project, owner, cap)
    expect without_caps(term, group).outcome().let_in(group) > cap
  }
}

test "generated terms run into every kind of limit" {
  var kinds = Set<Text>()
  for seed in 0..500 {
    for _, limit in limits_in(random_term(u64(seed))) { kinds.add("{limit}".cut('(').0) }
  }

  expect kinds.size == 6  // All but a minimum, which these terms lack.
}
