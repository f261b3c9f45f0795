import ./generators { random_terms }
import ./model_rules { rules_text }

fn mistake_in(file: [u8]) -> Text {
  _ = parse(file) catch mistake { return "{mistake.line}: {mistake.message}" }
  "no mistake"
}

// The mistake in a file that has these lines after a pool.
fn mistake_after_pool(text: Str) -> Text { mistake_in("pool 10\n{text}") }

test "nested rules are read into a tree" {
  read_rules = parse("""
    # Spring term
    pool 1,500
    faculty science cap 900 weight 3 \{
      group physics\{
        project lattice request 700 floor 50  # a comment
      }
    }

    project müller request 20 weight 0
    """)
  lattice = Recipient { name: "lattice", kind: :project(700), floor: 50 }
  physics = Recipient { name: "physics", kind: :group, members: [lattice] }
  expect read_rules.credits == 1500
  expect read_rules.top.members == [
    Recipient { name: "science", kind: :faculty, weight: 3, cap: 900, members: [physics] },
    Recipient { name: "müller", kind: :project(20), weight: 0 },
  ]
}

test "a byte-order mark, tabs and CR LF are accepted" {
  expect parse("\u{feff}pool 5\r\n\tproject a\trequest 1\r\n")
    == parse("pool 5\nproject a request 1")
}

test "a no-break space separates words, as it seems to" {
  expect parse("pool 9\nfaculty arts\u{a0}cap\u{a0}5 \{\n}")
    == parse("pool 9\nfaculty arts cap 5 \{\n}")
  start = "pool 9\nfloor 5 for new\nproject a request 9 tag new\nproject b request 9 tag new"
  expect parse("{start}\u{a0}") == parse(start)
}

test "a comment can't hide a statement that an editor shows on the next line" {
  problem = "this line has a line break that isn't LF or CR LF"
  expect mistake_in("pool 100 # spring\rproject a request 90\r") == "1: {problem}"
  expect mistake_after_pool("project a request 9 tag new\n# new\u{2028}floor 8 for new")
    == "3: {problem}"
}

test "there's one pool, and it comes first" {
  expect mistake_in("# nothing") == "1: the rules are empty. Begin with `pool CREDITS`"
  expect mistake_in("\nproject a request 1") == "2: the rules begin with `pool CREDITS`"
  expect mistake_in("pool") == "1: `pool` needs a number of credits"
  expect mistake_after_pool("pool 5") == "2: there's only one pool"
}

test "a number is whole, and its commas are in the right places" {
  word = each("-1", "+1", "1.5", "1e3", "1,5", "1,", ",", ",100", "1000,000", "ten")
  expect mistake_in("pool {word}")
    == "1: expected a whole number such as 1500 or 1,500, but found `{word}`"
}

test "a decimal comma isn't read as a thousands separator" {
  expect mistake_after_pool("project a request 9 weight 0,500")
    == "2: expected a whole number such as 1500 or 1,500, but found `0,500`"
}

test "numbers and their totals are limited" {
  largest = "1,000,000,000,000,000,000"
  expect parse("pool {largest}").credits == max_credits
  word = each("1000000000000000001", "99999999999999999999999")
  expect mistake_in("pool {word}") == "1: {word} is above the largest number, {largest}"
  expect mistake_after_pool("project a request {largest}\nproject b request 1")
    == "3: the requests add up to more than {largest}"
  expect mistake_after_pool("project a request 1 weight {largest}\nproject b request 1")
    == "3: the weights add up to more than {largest}"
}

test "settings are checked" {
  expect mistake_after_pool("project a")
    == "2: a project needs a name and a request, as in `project NAME request 500`"
  expect mistake_after_pool("project a request") == "2: `request` needs a value"
  expect mistake_after_pool("project a request 1 cap 1 cap 2") == "2: `cap` is given twice"
  expect mistake_after_pool("group g request 1 \{\n}")
    == "2: `request` isn't a setting of `group`, which has weight, floor, cap, overflow"
  expect mistake_after_pool("projet a")
    == "2: expected faculty, group, project, floor, minimum or fund, but found `projet`"
}

test "names are unique and safe to print" {
  expect mistake_after_pool("group a \{\nproject a request 1\n}")
    == "3: `a` is already declared on line 2"
  expect mistake_after_pool("project pool request 1") == "2: `pool` is the name of the pool itself"
  expect mistake_after_pool("group \{\n}") == "2: `group` needs a name"
  expect mistake_after_pool("project a\u{1b}[2J request 1")
    == "2: this line has a control character"
  expect mistake_in(concat(["pool 1\n", [0xff]])) == "2: this line isn't UTF-8"
}

test "braces have to match" {
  expect mistake_after_pool("group g \{\nproject a request 1") == "2: this `\{` is never closed"
  expect mistake_after_pool("}") == "2: this `}` closes nothing"
  expect mistake_after_pool("group g") == "2: expected `\{`, and then g's members"
  expect mistake_after_pool("project a request 1 \{") == "2: `project` doesn't take a `\{`"
  expect mistake_after_pool("\{") == "2: `\{` goes at the end of the line that it belongs to"
  expect mistake_after_pool("group g \{\nproject a request 1 }")
    == "3: `}` goes on a line of its own"
}

fn nested(depth: Size) -> Text {
  List.filled_by(depth, level => "group g{level} \{\n").join("") + "}\n".repeat(depth)
}

test "nesting is limited" {
  expect mistake_after_pool(nested(100)) == "no mistake"
  expect mistake_after_pool(nested(101)) == "102: groups can only nest 100 deep"
}

test "an overflow route leads to a fund, which is declared outside any group" {
  expect mistake_in("pool 1 overflow common") == "1: there's no fund named `common`"
  expect mistake_after_pool("project a request 1 overflow a") == "2: there's no fund named `a`"
  expect mistake_after_pool("group g \{\nfund common\n}") == "3: a fund can't be inside g"
  expect mistake_after_pool("project a request 1\nfund a") == "3: `a` is already declared on line 2"
}

test "a fund overflows only into a later one" {
  problem = "credits only run downhill, so `a` has to be a fund further down"
  expect mistake_after_pool("fund a overflow b") == "2: there's no fund named `b`"
  expect mistake_after_pool("fund a overflow pool") == "2: there's no fund named `pool`"
  expect mistake_after_pool("fund a\nfund a") == "3: `a` is already declared on line 2"
  expect mistake_after_pool("fund a overflow a") == "2: {problem}"
  expect mistake_after_pool("fund a overflow b\nfund b overflow a") == "3: {problem}"
  expect mistake_after_pool("fund a\u{200b} overflow a\u{200b}").contains("only run downhill")
}

test "a fund goes to recipients, and to each only once" {
  start = "group g \{\ngroup h \{\nproject a request 1\n}\n}\nfund f \{"
  expect mistake_after_pool("{start}\nto a\nto a\n}") == "9: f already goes to `a`"
  expect mistake_after_pool("{start}\nto a\nto g\n}") == "8: f already goes to `a`, through `g`"
  expect mistake_after_pool("{start}\nto f\n}")
    == "8: there's no faculty, group or project named `f`"
  expect mistake_after_pool("{start}\nproject b request 1\n}")
    == "8: expected `to NAME`, but found `project`"
}

test "a floor for a tag covers the block that it's in, and the highest floor counts" {
  text = `
    pool 999
    floor 10 for newcomer
    floor 0 for student
    group g {
      project a request 99 tag student tag newcomer
      project b request 99 tag newcomer floor 50
      project c request 99
      floor 20 for newcomer
    }
    project d request 99 tag newcomer
    `
  [group, outside] = parse(text).top.members else panic("the pool has two members")
  expect group.members.map(project => project.floor) == [20, 50, 0]
  expect group.floor == 0 and outside.floor == 10
}

test "a tag or a name is the same however its accents were typed, and whatever is invisible in it" {
  twin = each("de\u{301}butant", "débutant\u{200b}")
  start = "floor 5 for débutant\nproject a request 9 tag débutant"
  projects = parse("pool 9\n{start}\nproject b request 9 tag {twin}").top.members
  expect projects.map(project => project.floor) == [5, 5]
  expect mistake_after_pool("project débutant request 9\nproject {twin} request 9")
    == "3: `{twin}` is already declared on line 2"
}

test "a floor for a tag has to cover someone" {
  expect mistake_after_pool("floor 5 for newcomers\nproject a request 9 tag newcomer")
    == "2: no project in pool has the tag `newcomers`"
  expect mistake_after_pool("floor 5") == "2: expected `floor CREDITS for TAG`"
}

test "a tag needs a floor, and the message says how to keep one that isn't in use" {
  expect mistake_after_pool("project a request 9 tag gpu\nproject b request 9 tag gpu")
    == "2: no floor in any block names the tag `gpu`. "
      + "Check its spelling, or add `floor 0 for gpu` to keep a tag that isn't in use"
}

test "any other mistake is reported before a tag that has no floor" {
  other = each("}", "floor 5 for new", "project b request 1 overflow f", "fund f \{\nto b\n}")
  expect mistake_after_pool("project a request 9 tag gpu\n{other}")
    == mistake_after_pool("project a request 9\n{other}")
}

test "rules are refused just when a tag has no floor, at the first line that has one" (seed: u64) {
  for drawn in random_terms(seed) {
    for block in drawn.indexes() {
      var term = copy drawn
      term.nodes[block].tag_floors.clear()
      text = rules_text(term)
      mistake = mistake_in(text)
      if first_stray_tag(text) is some((line, tag)) {
        expect mistake.starts_with("{line}: ") and mistake.contains("`{tag}`")
      } else {
        expect mistake == "no mistake"
      }
    }
  }
}

fn first_stray_tag(text: Str) -> (Int, Text)? {
  for index, line in text.lines() {
    words = line.words().list()
    for at in 1..words.size {
      if words[at - 1] == "tag" and not text.contains(" for {words[at]}\n") {
        return (index + 1, copy words[at])
      }
    }
  }

  none
}

fn minimums_in(recipient: Recipient) -> List<Int> {
  if recipient.kind is :project(_) { return [recipient.minimum] }
  recipient.members.flat_map(member => minimums_in(member))
}

fn minimum_of(request: Int, amount: Str) -> Int {
  parse("pool 1\nproject a minimum {amount} request {request}").top.members[0].minimum
}

test "a minimum is no more than the request, and a percentage of it rounds up" {
  expect minimum_of(5000, "1,200") == 1200 and minimum_of(300, "1,200") == 300
  expect minimum_of(4000, "25%") == 1000 and minimum_of(4001, "25%") == 1001
  expect minimum_of(7, "0%") == 0 and minimum_of(7, "1%") == 1 and minimum_of(7, "100%") == 7
  expect minimum_of(0, each("5", "100%")) == 0
  expect minimum_of(max_credits - 1, "99%") == max_credits / 100 * 99
}

test "a project's own minimum wins, even 0, and then the nearest block's, wherever that stands" {
  text = `
    pool 999
    project a request 200
    faculty f {
      group inherits {
        project b request 200
      }
      minimum 30 each
      project c request 200 minimum 0
      project d request 200 minimum 5%
      group exempt {
        project e request 200
        minimum 0 each
      }
    }
    minimum 25% each
    group g {
      project h request 80
    }
    group empty {
      minimum 1 each
    }
    `
  expect minimums_in(parse(text).top) == [50, 30, 0, 10, 0, 20]
}

test "a percentage is whole, and from 0 to 100" {
  word = each("101%", "-1%", "+1%", "2.5%", "%", "5%%", "0,050%", "99999999999999999999999%")
  expect mistake_after_pool(each("minimum {word} each", "project a request 9 minimum {word}"))
    == "2: expected a whole percentage from 0% to 100%, but found `{word}`"
}

test "a block has one minimum at most, and a fund has none" {
  expect mistake_after_pool(
    "group lab \{\nminimum 25% each\nproject a request 80\nminimum 30 each\n}"
  ) == "5: this block already has a `minimum … each`, on line 3"
  expect mistake_after_pool("minimum 0 each\ngroup g \{\nminimum 1 each\n}\nminimum 0 each")
    == "6: this block already has a `minimum … each`, on line 2"
  expect mistake_after_pool("fund f \{\nminimum 5 each\n}")
    == "3: expected `to NAME`, but found `minimum`"
  expect mistake_after_pool("minimum 5 each \{\n}") == "2: `minimum` doesn't take a `\{`"
  expect mistake_after_pool(each("minimum", "minimum 5", "minimum 5 % each", "minimum 5 for new"))
    == "2: expected `minimum CREDITS each` or `minimum PERCENT% each`"
}

test "only a project takes the setting, and only once" {
  problem = "`minimum` isn't a setting of"
  expect mistake_in("pool 9 minimum 5").starts_with("1: {problem} `pool`")
  expect mistake_after_pool("fund f \{\nto pool minimum 5\n}").starts_with("3: {problem} `to`")
  expect mistake_after_pool("project a request 9 minimum 1 minimum 1")
    == "2: `minimum` is given twice"
  keyword = each("faculty", "group", "fund")
  expect mistake_after_pool("{keyword} g minimum 5 \{\n}").starts_with("2: {problem} `{keyword}`")
}

test "a fund's budget is written like any other number, and 0 is the same as none" {
  funds = parse("pool 9\nfund a budget 2,000 overflow b \{\nto pool\n}\nfund b budget 150").funds
  expect funds.map(fund => fund.budget) == [2000, 150]
  expect parse("pool 9\nfund a budget 0") == parse("pool 9\nfund a")
  word = each("10%", "-1", "1.5", "0,500")
  expect mistake_after_pool("fund a budget {word}")
    == "2: expected a whole number such as 1500 or 1,500, but found `{word}`"
}

test "only a fund takes a budget, and only once" {
  problem = "`budget` isn't a setting of"
  expect mistake_in("pool 9 budget 5").starts_with("1: {problem} `pool`")
  expect mistake_after_pool("fund f \{\nto pool budget 5\n}").starts_with("3: {problem} `to`")
  expect mistake_after_pool("project a request 9 budget 5").starts_with("2: {problem} `project`")
  expect mistake_after_pool("fund f budget 0 budget 0") == "2: `budget` is given twice"
  keyword = each("faculty", "group")
  expect mistake_after_pool("{keyword} g budget 5 \{\n}").starts_with("2: {problem} `{keyword}`")
}
