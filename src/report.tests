import ./generators {
  random_terms, term_with_budgets, term_with_floors, term_with_minimums, term_with_tight_caps,
}
import ./helpers { example, report_on, section_of }
import ./model { Term }
import ./model_minimums
import ./model_report { without_layout }
import ./model_rules { rules_text }

test "the awards are laid out as the rules nest" {
  text = `
    pool 5,000
    faculty f cap 1,500 {
      project a request 900 floor 100
      project b request 900
    }
    project c request 7
    `
  expect section_of("Awards", text) == """
    recipient    request  floor    cap  award  held back by
    faculty f      1,800      -  1,500  1,500
      project a      900    100      -    800  the cap of 1,500 on f
      project b      900      -      -    700  the cap of 1,500 on f
    project c          7      -      -      7  nothing

    1,507 awarded + 3,493 unspent = 5,000 in the pool
    """
}

test "each round shows its exact offers, who filled up and how fractions were settled" {
  text = `
    pool 100
    project a request 10
    group g {
      project b request 99 cap 14
      project c request 99
      project d request 99
    }
    project e request 99
    `
  expect section_of("Rounds", text) == """
    pool shares 100 by weight
      round 1: 100 over a total weight of 3
        a  weight 1  offered 33 1/3  takes 10 and reaches its request, freeing 23 1/3
        g  weight 1  offered 33 1/3  has room for more
        e  weight 1  offered 33 1/3  has room for more
      round 2: 90 over a total weight of 2
        g  weight 1  offered 45  takes 45
        e  weight 1  offered 45  takes 45

    g shares 45 by weight
      round 1: 45 over a total weight of 3
        b  weight 1  offered 15  takes 14 and reaches its cap, freeing 1
        c  weight 1  offered 15  has room for more
        d  weight 1  offered 15  has room for more
      round 2: 31 over a total weight of 2
        c  weight 1  offered 15 1/2  takes 16, rounded up
        d  weight 1  offered 15 1/2  takes 15, rounded down
    """
}

test "credits that nobody can take are shown as left over" {
  text = `
    pool 10
    group g {
      project a request 4
    }
    `
  expect section_of("Rounds", text) == """
    pool shares 10 by weight
      round 1: 10 over a total weight of 1
        g  weight 1  offered 10  takes 4 and fills up, freeing 6
      6 left over

    g shares 4 by weight
      round 1: 4 over a total weight of 1
        a  weight 1  offered 4  takes 4 and reaches its request
    """
  expect section_of("Rounds", "pool 0") == "There's nothing to share."
}

test "guarantees are set aside first, and a group's floor is poured into it" {
  text = `
    pool 30
    group g floor 30 {
      project a request 15 floor 10
      project b request 99 weight 0
    }
    `
  expect section_of("Rounds", text) == """
    pool sets aside 30 for guarantees
        g  30

    g sets aside 10 for guarantees
        a  10

    g shares 20 by weight, toward the floor of g
      round 1: 20 over a total weight of 1
        a  weight 1  offered 20  takes 5 and reaches its request, freeing 15
      15 left over

    g shares 15 equally, to complete the floor of g
      round 1: 15 over a total weight of 1
        b  weight 1  offered 15  takes 15
    """
}

test "guarantees that are cut show the division" {
  text = `
    pool 10
    project a request 99 floor 10
    project b request 99 floor 20
    `
  expect section_of("Rounds", text) == """
    pool shares 10 in proportion to guarantees of 30
      round 1: 10 over a total weight of 30
        a  weight 10  offered 3 10/30  takes 3, rounded down
        b  weight 20  offered 6 20/30  takes 7, rounded up
    """
}

test "each unmet guarantee is reported with its cause" {
  text = `
    pool 999
    project own request 99 floor 20 cap 15
    group tight cap 30 {
      group middle {
        project a request 99 floor 20
      }
      project b request 99 floor 40
    }
    group hollow floor 50 {
      project c request 99 cap 8
    }
    `
  expect section_of("Unmet guarantees", text) == """
    recipient  guarantee  award  short by  because of
    own               20     15         5  the cap of 15 on own
    a                 20     10        10  the cap of 30 on tight
    b                 40     20        20  the cap of 30 on tight
    hollow            50      8        42  the caps inside it
    """
  expect section_of("Unmet guarantees", "pool 5\nproject a request 7 floor 9") == """
    recipient  guarantee  award  short by  because of
    a                  7      5         2  too small a pool
    """
}

test "a floor is met by giving all that was asked for" {
  text = `
    pool 7
    group g floor 50 {
      project a request 7 floor 9
    }
    `
  expect section_of("Unmet guarantees", text) == "no such section"
}

test "overflow is shown where it happens, and where it ends up" {
  text = `
    pool 10
    project a request 4 overflow reserve
    fund reserve
    `
  expect section_of("Rounds", text) == """
    pool shares 10 by weight
      round 1: 10 over a total weight of 1
        a  weight 1  offered 10  takes 10

    a overflows 6 into reserve
    """
  expect section_of("Awards", text).ends_with("""
    4 awarded + 6 unspent = 10 in the pool
    6 of the unspent credits stayed in reserve
    """)
}

test "a fund's rounds name the cap that its recipients share" {
  text = `
    pool 10 overflow common
    group g weight 0 cap 6 {
      group h {
        project a request 99
      }
      project b request 99
    }
    fund common overflow reserve {
      to h
      to b
    }
    fund reserve
    `
  expect section_of("Rounds", text) == """
    pool shares 10 by weight
      10 left over

    pool overflows 10 into common

    common shares 10 by weight
      round 1: 10 over a total weight of 2
        g  weight 2  offered 10  takes 6 and reaches its cap, freeing 4
      4 left over

    g shares 6 by the weights in common, to fill its cap
      round 1: 6 over a total weight of 2
        h  weight 1  offered 3  takes 3
        b  weight 1  offered 3  takes 3

    h shares 3 by weight, from common
      round 1: 3 over a total weight of 1
        a  weight 1  offered 3  takes 3

    common overflows 4 into reserve
    """
}

test "each award is traced to floors, the pool and funds, and each fund to what overflowed" {
  text = `
    pool 130
    faculty f floor 30 {
      group g {
        project a request 999 floor 10
      }
    }
    project b request 10 overflow common
    project c request 0
    fund common {
      to g
    }
    fund spare
    `
  expect section_of("Sources", text) == """
    project a gets 120
      10  from its own floor
      20  from the floor of f > g > a
      50  from pool > f > g > a
      40  from common > g > a
    project b gets 10
      10  from pool > b
    project c gets 0
    fund common collects 40
      40  from the overflow of b
    fund spare collects 0
    """
}

test "the rest of the pool has its own rounds and receipts" {
  text = `
    pool 100
    group g cap 40 {
      project a request 5 overflow reserve
      project b request 99
    }
    fund reserve
    `
  expect section_of("Rounds", text).ends_with("""
    a overflows 15 into reserve

    pool shares 60 by weight, from the rest of the pool
      round 1: 60 over a total weight of 1
        g  weight 1  offered 60  takes 15 and reaches its cap, freeing 45
      45 left over

    g shares 15 by weight, from the rest of the pool
      round 1: 15 over a total weight of 1
        b  weight 1  offered 15  takes 15
    """)
  expect section_of("Sources", text).contains("""
    project b gets 35
      20  from pool > g > b
      15  from the rest of pool > g > b
    """)
}

test "a floor of 0, or one in another block, lets a project keep its tag" {
  expect report_on(example("floors/tags")).contains("project b gets 35\n  35  from pool > b\n")
}

test "a damaged file is either refused or allocated" (position: u16, new_byte: u8?) {
  var file = example("spring").into_bytes()
  index = Int(position) % file.size
  if new_byte is some(byte) { file[index] = byte } else { file.truncate(index) }
  text = report_on(file) catch mistake {
    expect 1 <= mistake.line <= file.count(byte => byte == '\n') + 1
    return
  }

  expect text.contains(" in the pool\n")
}

test "the largest numbers pass through floors, routes and funds" {
  text = `
    pool 1,000,000,000,000,000,000 overflow common
    group g weight 999,999,999,999,999,990 {
      project a request 1 overflow common
      project b request 2 overflow common
    }
    project c request 999,999,999,999,999,997 floor 333,333,333,333,333,333
    fund common {
      to c weight 7
    }
    `
  expect section_of("Awards", text).ends_with(
    "1,000,000,000,000,000,000 awarded + 0 unspent = 1,000,000,000,000,000,000 in the pool"
  )
}

test "someone who overflows isn't said to fill up, even on the largest pool" {
  largest = "1,000,000,000,000,000,000"
  project = "project a request 5 overflow reserve"
  text = "pool {largest}\n{each(project, "group g \{\n{project}\n}")}\nfund reserve"
  expect section_of("Rounds", text).lines()[2].ends_with("takes {largest}")
}

fn check_every_section(term: Term) {
  ruling = model_minimums.rule_on(term)
  outcome = ruling.outcome
  text = rules_text(term)
  expect without_layout(section_of("Awards", text))[1..]
    == model_report.award_rows(term, outcome, ruling.left_out) + model_report.totals(term, outcome)

  unmet = without_layout(section_of("Unmet guarantees", text))
  expect unmet[1..].map(row => row.words().list()[..4].join(" "))
    == model_report.shortfall_rows(term, outcome)

  lines = model_report.minimums(term, ruling)
  expect section_of("Minimums", text)
    == if lines.is_empty() { "no such section" } else { lines.join("\n") }

  poured = model_minimums.without(term, ruling.left_out)
  expect without_layout(section_of("Rounds", text)) == model_report.rounds(poured, outcome)
  expect without_layout(section_of("Sources", text)) == model_report.sources(term, outcome)
}

test "every section is the slow model's" (seed: u64) {
  for term in random_terms(seed) { check_every_section(term) }
}

test "with minimums, every section is the slow model's" {
  check_every_section(term_with_minimums(u64(each(0..1000))))
}

test "with budgets, every section is the slow model's" {
  check_every_section(term_with_budgets(u64(each(0..1000))))
}

test "with floors behind weights of 0, every section is the slow model's" {
  check_every_section(term_with_floors(u64(each(0..1000))))
}

test "with caps that only just keep credits out, or don't, every section is the slow model's" {
  check_every_section(term_with_tight_caps(u64(each(0..1000))))
}

// This doesn't use the model, which would share a mistake in the rule for cutting budgets.
test "the unmet guarantees, their awards and their causes are the same without budgets" {
  term = term_with_budgets(u64(each(0..1000)))
  expect section_of("Unmet guarantees", rules_text(term))
    == section_of("Unmet guarantees", rules_text(Term { ..term, budgets: Map() }))
}

test "Minimums comes after any unmet guarantees, and just before Rounds" {
  text = report_on("pool 5\nproject a request 9 floor 6 minimum 7")
  titles = ["Awards", "Unmet guarantees", "Minimums", "Rounds", "Sources"]
  expect text.lines().filter(line => titles.has(line)) == titles
}

test "minimums that all come to 0 leave the report as it was" {
  expect report_on("pool 5\nminimum 9 each\nproject a request 0\nproject b request 9 minimum 0%")
    == report_on("pool 5\nproject a request 0\nproject b request 9")
}

test "a budget that the pool can't cover is said to be short, even if it gets nothing" {
  text = `
    pool 10,000
    project a request 9,000 floor 8,500
    fund first budget 3,000
    fund second budget 150
    `
  expect section_of("Unmet guarantees", text) == "no such section"
  expect section_of("Rounds", text) == """
    pool sets aside 1,500 for first
      1,500 short of its budget of 3,000, because of too small a pool

    pool sets aside 0 for second
      150 short of its budget of 150, because of too small a pool

    pool sets aside 8,500 for guarantees
        a  8,500
    """
  expect section_of("Sources", text) == """
    project a gets 8,500
      8,500  from its own floor
    fund first collects 1,500
      1,500  from its budget
    fund second collects 0
    """
}

test "a budget may take the whole pool" {
  expect section_of("Rounds", "pool 9\nproject a request 9\nfund reserve budget 9")
    == "pool sets aside 9 for reserve"
}
