import ./generators { random_term }
import ./model_rules { rules_text }
import ./parse
import ./rules { Recipient }

fn list_awards(recipient: Recipient, account: Account) -> List<Text> {
  if recipient.kind is :project(_) { return ["{recipient.name}={account.award}"] }
  List
    .filled_by(account.members.size, i => list_awards(recipient.members[i], account.members[i]))
    .flat_map(awards => awards)
}

// Each project's award, and the remainder.
fn awards(text: Str) -> Text {
  parsed = parse.parse(text)
  allocation = allocate(parsed)
  (
    list_awards(parsed.top, allocation.top) + ["unspent={allocation.books.unspent.values().sum()}"]
  ).join(" ")
}

test "each level shares by weight" {
  text = `
    pool 900
    group g weight 2 {
      project a request 999
      project b request 999 weight 2
    }
    project c request 999
    `
  expect awards(text) == "a=200 b=400 c=300 unspent=0"
}

test "unused credits stay in the group while someone there has room" {
  text = `
    pool 100
    group g {
      project a request 10
      project b request 99
    }
    project c request 99
    `
  expect awards(text) == "a=10 b=40 c=50 unspent=0"
}

test "a full group's credits go to its neighbors" {
  text = `
    pool 100
    group g {
      project a request 10
      project b request 99 cap 5
    }
    project c request 99
    `
  expect awards(text) == "a=10 b=5 c=85 unspent=0"
}

test "a group's cap limits its members together" {
  text = `
    pool 100
    group g cap 31 {
      project a request 99
      project b request 99
    }
    `
  expect awards(text) == "a=16 b=15 unspent=69"
}

test "a weight of 0 takes no share, and draws none to its group" {
  text = `
    pool 100
    group g {
      project a request 99 weight 0
    }
    project b request 80
    `
  expect awards(text) == "a=0 b=80 unspent=20"
}

test "an empty pool, an empty group and no recipients at all" {
  expect awards("pool 0\nproject a request 5") == "a=0 unspent=0"
  text = `
    pool 9
    group g {
    }
    project a request 50
    `
  expect awards(text) == "a=9 unspent=0"
  expect awards("pool 9") == "unspent=9"
}

test "floors come off the top, and the rest is shared by weight" {
  text = `
    pool 100
    group g {
      project a request 99 floor 20
    }
    project b request 99
    `
  expect awards(text) == "a=60 b=40 unspent=0"
}

test "a floor never lifts a project above its request or cap" {
  text = `
    pool 100
    project a request 5 floor 20
    project b request 99 floor 20 cap 7
    `
  expect awards(text) == "a=5 b=7 unspent=88"
}

test "members' floors count toward their group's" {
  text = `
    pool 50
    group g floor 40 weight 0 {
      project a request 99 floor 10
      project b request 99
    }
    project c request 99
    `
  expect awards(text) == "a=25 b=15 c=10 unspent=0"
}

test "members of weight 0 get only the part of a group's floor that the others can't take" {
  text = `
    pool 50
    group g floor 40 {
      group h {
        project a request 99 weight 0
      }
      project b request 30
    }
    `
  expect awards(text) == "a=10 b=30 unspent=10"
}

test "a group of weight 0 shares an outer floor by its own members' weights" {
  start =
    "pool 100\nfaculty arts floor 100 \{\ngroup lab weight 0 \{\nproject a request 500 weight 9"
  expect awards("{start}\nproject b request 500\n}\n}") == "a=90 b=10 unspent=0"
  expect awards("{start}\nproject b request 500 weight 0\n}\n}") == "a=100 b=0 unspent=0"
}

test "a small pool cuts guarantees in proportion, whatever the weights" {
  text = `
    pool 30
    project a request 99 floor 20 weight 9
    project b request 99 floor 40
    project c request 99
    `
  expect awards(text) == "a=10 b=20 c=0 unspent=0"
}

test "a tight cap cuts only the guarantees inside it" {
  text = `
    pool 60
    group g cap 30 {
      project a request 99 floor 20
      project b request 99 floor 40
    }
    project c request 99 floor 30
    `
  expect awards(text) == "a=10 b=20 c=30 unspent=0"
}

test "an overflow route takes unused credits away from the neighbors" {
  text = `
    pool 100
    group g overflow reserve {
      project a request 10
    }
    project b request 99
    fund reserve
    `
  expect awards(text) == "a=10 b=50 unspent=40"
}

test "a member with a route keeps its place in later rounds" {
  text = `
    pool 90
    project a request 5 overflow reserve
    project b request 10
    project c request 99
    fund reserve
    `
  expect awards(text) == "a=5 b=10 c=40 unspent=35"
}

test "a group lets in no more than its cap, even if some of that overflows" {
  text = `
    pool 100
    group g cap 40 {
      project a request 5 overflow reserve
      project b request 99
    }
    project c request 99
    fund reserve
    `
  expect awards(text) == "a=5 b=20 c=60 unspent=15"
}

test "the pool keeps nothing while there's room under a cap that overflow used up" {
  text = `
    pool 100
    group g cap 40 {
      project a request 5 overflow reserve
      project b request 99
    }
    fund reserve
    `
  expect awards(text) == "a=5 b=35 unspent=60"
}

test "a route above such a cap only takes what's left after the credits are offered again" {
  group = "group g cap 40 \{\nproject a request 5 overflow reserve\nproject b request 99\n}"
  text = each(
    "pool 100 overflow reserve\n{group}",
    "pool 100\nfaculty f overflow reserve \{\n{group}\n}",
  )
  expect awards("{text}\nfund reserve") == "a=5 b=35 unspent=60"
}

test "a fund gets the room under such a cap before the rest of the pool does" {
  text = `
    pool 100
    group g cap 40 {
      project a request 5 overflow common
      project b request 99
      project c request 10 weight 0
    }
    fund common {
      to c
    }
    `
  expect awards(text) == "a=5 b=25 c=10 unspent=60"
}

test "a group's floor doesn't drain away through a member's route" {
  text = `
    pool 40
    group g floor 40 {
      project a request 5 overflow reserve
      project b request 99
    }
    fund reserve
    `
  expect awards(text) == "a=5 b=35 unspent=0"
}

test "a fund shares by its own weights, and redistributes too" {
  text = `
    pool 100
    project idle request 0 overflow common
    project a request 10 weight 0
    project b request 99 weight 0
    project c request 99 weight 0
    fund common {
      to a
      to b
      to c weight 2
    }
    `
  expect awards(text) == "idle=0 a=10 b=30 c=60 unspent=0"
}

test "a request or cap holds across several routes" {
  text = `
    pool 90
    project idle request 0 overflow first
    project a request 35
    project b request 99 cap 32
    fund first overflow second {
      to a
      to b
    }
    fund second {
      to a
      to b
    }
    `
  expect awards(text) == "idle=0 a=35 b=32 unspent=23"
}

test "a group's cap covers what a fund gives straight to its projects" {
  text = `
    pool 100
    project idle request 0 overflow common
    group g weight 0 cap 30 {
      project a request 99
      project b request 99
    }
    project c request 99 weight 0
    fund common {
      to a
      to b weight 2
      to c
    }
    `
  expect awards(text) == "idle=0 a=10 b=20 c=70 unspent=0"
}

// The exact shares are 3 for c and 3 for the group.
test "a fund gives the same shares with a cap that's never reached as without it" {
  inside = List.filled_by(10, i => "project p{i} request 9\n").join("")
  targets = List.filled_by(10, i => "to p{i}\n").join("")
  cap = each("", "cap 5")
  text = "pool 6 overflow common\ngroup g weight 0 {cap} \{\n{inside}}\n"
    + "project c request 9 weight 0\nfund common \{\n{targets}to c weight 10\n}"
  expect awards(text).ends_with("c=3 unspent=0")
}

test "a fund's credits never take a recipient's route, so they can't loop" {
  text = `
    pool 100
    project idle request 0 overflow common
    project a request 60 weight 0 overflow common
    fund common {
      to a
      to idle
    }
    `
  expect awards(text) == "idle=0 a=60 unspent=40"
}

test "a fund can pour into the whole tree again" {
  text = `
    pool 90
    project idle request 0 overflow common
    group g {
      project a request 99
    }
    project b request 35
    fund common {
      to pool
    }
    `
  expect awards(text) == "idle=0 a=55 b=35 unspent=0"
}

test "the pool's own remainder can overflow" {
  text = `
    pool 50 overflow common
    project a request 10
    project b request 99 weight 0
    fund common {
      to b
    }
    `
  expect awards(text) == "a=10 b=40 unspent=0"
}

test "a tie in a fund goes to whoever is declared first, not listed first" {
  text = `
    pool 1 overflow common
    project a request 9 weight 0
    project b request 9 weight 0
    fund common {
      to b
      to a
    }
    `
  expect awards(text) == "a=1 b=0 unspent=0"
}

test "a budget that its fund can't place follows the fund's route, and never returns to the pool" {
  text = `
    pool 100
    project a request 99
    project b request 10 weight 0
    project c request 5 weight 0
    fund first budget 40 overflow second {
      to b
    }
    fund second {
      to c
    }
    `
  expect awards(text) == "a=60 b=10 c=5 unspent=25"
}

test "a budget gives way to the floors, but no further than they need" {
  rest = "project a request 99 floor 80\nfund reserve budget 30"
  expect awards("pool 111\n{rest}") == "a=81 unspent=30"
  expect awards("pool 110\n{rest}") == "a=80 unspent=30"
  expect awards("pool 109\n{rest}") == "a=80 unspent=29"
  expect awards("pool 79\n{rest}") == "a=79 unspent=0"

  limit = each("request 60", "request 99 cap 60")
  expect awards("pool 100\nproject a floor 99 {limit}\nproject b request 99\nfund f budget 30")
    == "a=60 b=10 unspent=30"
}

test "budgets that are above the pool are met in the order that the funds are declared" {
  text = `
    pool 100
    project a request 99
    project b request 99
    fund first budget 70 {
      to b
    }
    fund second budget 70 {
      to a
    }
    `
  expect awards(text) == "a=30 b=70 unspent=0"
}

test "budgets may add up to more than an Int holds" {
  funds = List.filled_by(10, i => "fund f{i} budget {max_credits}\n").join("")
  expect awards("pool {max_credits}\nproject a request 9 floor 1\n{funds}")
    == "a=1 unspent={max_credits - 1}"
}

test "the awards and remainders match a slow model's" (seed: u64) {
  term = random_term(seed)
  expected = term.outcome()
  parsed = parse.parse(rules_text(term))
  allocation = allocate(parsed)
  projects = term.projects()
  expect list_awards(parsed.top, allocation.top) == projects.map(i => "n{i}={expected.awards[i]}")
  unspent = allocation.books.unspent
  expect (unspent.get("pool") else 0) == expected.left_in_pool
  expect term.funds().map(fund => Int(unspent.get("f{fund}") else 0)) == expected.funds
}
