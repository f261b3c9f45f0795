// Reads a rules file, and refuses it at its first mistake.
import ./divide { Credits, Weight, max_credits }
import ./lines { Line, Mistake, Settings }
import ./rules { Fund, Recipient, Rules }

// Everything that walks the tree is recursive, so its depth needs a limit.
pub const max_nesting = 100

// A use of a name, which is checked at the end, since it may be declared further down.
data Reference { line: Int, name: Text }

type Parser {
  lines: List<Line>,
  next: Size = 0,
  declared_on: Map<Text, Int> = Map(),
  funds: List<Fund> = [],
  routes: List<Reference> = [],
  total_requests: Int = 0,
  total_weights: Int = 0,
}

pub fn parse(file: [u8]) -> Rules {
  var parser = Parser { lines: lines.split(file) }
  first = parser.next_line()
    else fail Mistake { line: 1, message: "the rules are empty. Begin with `pool CREDITS`" }
  if first.keyword() != "pool" { fail first.mistake("the rules begin with `pool CREDITS`") }
  refuse_block(first)
  credits = first.read_number(first.subject("a number of credits"))
  overflow = parser.read_route(first, first.settings(["overflow"]))

  var top = Recipient { name: "pool", kind: :pool, overflow }
  while parser.next_line() is some(line) { parser.read_statement(line, edit top, 0) }
  parser.check_routes()
  Rules { credits, top, funds: parser.funds }
}

fn Parser.next_line(edit self) -> Line? {
  line = copy try @lines.get(@next)
  @next += 1
  line
}

// Returns none at the `}` that closes the block.
fn Parser.next_in_block(edit self, opening: Line) -> Line? {
  line = @next_line() else fail opening.mistake("this `\{` is never closed")
  if line.keyword() == "}" { none } else { line }
}

fn refuse_block(line: Line) {
  if line.opens_block { fail line.mistake("`{line.keyword()}` doesn't take a `\{`") }
}

fn Parser.read_statement(edit self, line: Line, edit parent: Recipient, depth: Int) {
  match line.keyword() {
    "faculty" | "group" => parent.members.push(@read_group(line, depth + 1))
    "project" => parent.members.push(@read_project(line))
    "fund" if depth > 0 => fail line.mistake("a fund can't be inside {parent.name}")
    "fund" => @funds.push(@read_fund(line))
    "pool" => fail line.mistake("there's only one pool")
    "}" => fail line.mistake("this `}` closes nothing")
    else =>
      fail line.mistake("expected faculty, group, project or fund, but found `{line.keyword()}`")
  }
}

fn Parser.read_group(edit self, line: Line, depth: Int) -> Recipient {
  if depth > max_nesting { fail line.mistake("groups can only nest {max_nesting} deep") }
  kind: rules.Kind = if line.keyword() == "faculty" { :faculty } else { :group }
  var group = @read_recipient(line, kind, line.settings(["weight", "floor", "cap", "overflow"]))
  if not line.opens_block {
    fail line.mistake("expected `\{`, and then {group.name}'s members")
  }

  while @next_in_block(line) is some(inner) { @read_statement(inner, edit group, depth) }
  group
}

fn Parser.read_project(edit self, line: Line) -> Recipient {
  refuse_block(line)
  settings = line.settings(["request", "weight", "floor", "cap", "overflow"])
  request = settings.number("request")
    else fail line.mistake("a project needs a name and a request, as in `project NAME request 500`")
  add_to_total(edit @total_requests, request, "requests", line)
  @read_recipient(line, :project(request), settings)
}

fn Parser.read_recipient(edit self, line: Line, kind: rules.Kind, settings: Settings) -> Recipient {
  Recipient {
    name: @declare(line),
    kind,
    weight: @read_weight(line, settings),
    floor: settings.number("floor") else 0,
    cap: settings.number("cap"),
    overflow: @read_route(line, settings),
  }
}

fn Parser.read_fund(edit self, line: Line) -> Fund {
  refuse_block(line)
  _ = line.settings([])
  Fund { name: @declare(line) }
}

fn Parser.read_route(edit self, line: Line, settings: Settings) -> Text? {
  fund = try settings.word("overflow")
  @routes.push(Reference { line: line.number, name: fund })
  fund
}

fn Parser.check_routes(self) {
  fund_names = Set.of(@funds.map(fund => fund.name))
  for route in @routes {
    if not fund_names.has(route.name) {
      fail Mistake { line: route.line, message: "there's no fund named `{route.name}`" }
    }
  }
}

fn Parser.declare(edit self, line: Line) -> Text {
  name = line.subject("a name")
  if name == "pool" { fail line.mistake("`pool` is the name of the pool itself") }
  if @declared_on.get(name) is some(earlier) {
    fail line.mistake("`{name}` is already declared on line {earlier}")
  }

  @declared_on[name] = line.number
  name
}

fn Parser.read_weight(edit self, line: Line, settings: Settings) -> Weight {
  weight = settings.number("weight") else 1
  add_to_total(edit @total_weights, weight, "weights", line)
  weight
}

// Limiting these totals here means that no later sum of requests or weights can overflow.
fn add_to_total(edit total: Int, amount: Credits, what: Str, line: Line) {
  total += amount
  if total > max_credits {
    fail line.mistake("the {what} add up to more than {max_credits.with_commas()}")
  }
}
