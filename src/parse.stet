// Reads a rules file, or refuses it with one mistake. That isn't always the earliest, since some
// checks cover the whole file first, and others wait for the end of a block or of the file.
import ./divide { Credits, Weight, max_credits }
import ./lines { Line, Mistake, Settings, appearance }
import ./rules { Fund, Recipient, Rules, pool_name }

// Everything that walks the tree is recursive, so its depth needs a limit.
pub const max_nesting = 100

// These uses of a name are checked at the end, since it may be declared further down.
data Route { line: Int, fund: Text }
data Target { line: Int, name: Text, fund: Size }

// A line such as `floor 300 for newcomer`.
data TagFloor { line: Int, tag: Text, credits: Credits }

type Percent = Int where 0 <= it <= 100
type Minimum = credits(Credits) | percent(Percent)

// A line such as `minimum 25% each`.
data BlockMinimum { line: Int, minimum: Minimum }

// The lines that cover a whole block wherever they stand, and so are applied at its end.
data BlockRules { floors: List<TagFloor> = [], minimum: BlockMinimum? = none }

type Parser {
  lines: List<Line>,
  next: Size = 0,
  declared_on: Map<Text, Int> = Map(),  // by the name's appearance
  parent_of: Map<Text, Text> = Map(),
  funds: List<Fund> = [],
  routes: List<Route> = [],
  targets: List<Target> = [],
  first_tagged_on: Map<Text, Int> = Map(),    // by the tag as it was typed
  tags_with_floors: Set<Text> = Set(),        // by their appearance
  projects_with_minimums: Set<Text> = Set(),  // even of 0
  total_requests: Int = 0,
  total_weights: Int = 0,
}

pub fn parse(file: [u8]) -> Rules {
  var parser = Parser { lines: lines.split(file) }
  first = parser.next_line()
    else fail Mistake { line: 1, message: "the rules are empty. Begin with `pool CREDITS`" }
  if first.keyword() != "pool" { fail first.mistake("the rules begin with `pool CREDITS`") }
  refuse_block(first)
  credits = first.read_number(first.subject("a number of credits"))
  overflow = parser.read_route(first, first.settings(["overflow"]))

  var top = Recipient { name: pool_name, kind: :pool, overflow }
  var block = BlockRules {}
  while parser.next_line() is some(line) { parser.read_statement(line, edit top, edit block, 0) }
  parser.apply_block_rules(block, edit top)
  parser.check_routes()
  for target in parser.targets { parser.check_target(target) }
  parser.check_tags()
  Rules { credits, top, funds: parser.funds }
}

fn Parser.next_line(edit self) -> Line? {
  line = copy try @lines.get(@next)
  @next += 1
  line
}

// Returns none at the `}` that closes the block.
fn Parser.next_in_block(edit self, opening: Line) -> Line? {
  line = @next_line() else fail opening.mistake("this `\{` is never closed")
  if line.keyword() == "}" { none } else { line }
}

fn refuse_block(line: Line) {
  if line.opens_block { fail line.mistake("`{line.keyword()}` doesn't take a `\{`") }
}

fn Parser.read_statement(
  edit self,
  line: Line,
  edit parent: Recipient,
  edit block: BlockRules,
  depth: Int,
) {
  match line.keyword() {
    "faculty" | "group" => @adopt(edit parent, @read_group(line, depth + 1))
    "project" => @adopt(edit parent, @read_project(line))
    "floor" => block.floors.push(@read_tag_floor(line))
    "minimum" => read_block_minimum(line, edit block)
    "fund" if depth > 0 => fail line.mistake("a fund can't be inside {parent.name}")
    "fund" => @funds.push(@read_fund(line))
    "pool" => fail line.mistake("there's only one pool")
    "}" => fail line.mistake("this `}` closes nothing")
    else => fail line.mistake(
      "expected faculty, group, project, floor, minimum or fund, but found `{line.keyword()}`"
    )
  }
}

fn Parser.adopt(edit self, edit parent: Recipient, take member: Recipient) {
  @parent_of[member.name] = parent.name
  parent.members.push(member)
}

fn Parser.read_group(edit self, line: Line, depth: Int) -> Recipient {
  if depth > max_nesting { fail line.mistake("groups can only nest {max_nesting} deep") }
  kind: rules.Kind = if line.keyword() == "faculty" { :faculty } else { :group }
  var group = @read_recipient(line, kind, line.settings(["weight", "floor", "cap", "overflow"]))
  if not line.opens_block {
    fail line.mistake("expected `\{`, and then {group.name}'s members")
  }

  var block = BlockRules {}
  while @next_in_block(line) is some(inner) {
    @read_statement(inner, edit group, edit block, depth)
  }

  @apply_block_rules(block, edit group)
  group
}

fn Parser.apply_block_rules(edit self, block: BlockRules, edit group: Recipient) {
  apply_floors(block.floors, edit group)
  if block.minimum is some(stated) { @apply_minimum(stated.minimum, edit group) }
}

fn Parser.read_project(edit self, line: Line) -> Recipient {
  refuse_block(line)
  settings = line.settings(["request", "weight", "floor", "cap", "overflow", "tag", "minimum"])
  request = settings.number("request")
    else fail line.mistake("a project needs a name and a request, as in `project NAME request 500`")
  add_to_total(edit @total_requests, request, "requests", line)
  var project = @read_recipient(line, :project(request), settings)
  if settings.word("minimum") is some(word) {
    @apply_minimum(read_minimum(line, word), edit project)
  }

  project
}

fn Parser.read_recipient(edit self, line: Line, kind: rules.Kind, settings: Settings) -> Recipient {
  Recipient {
    name: @declare(line),
    kind,
    weight: @read_weight(line, settings),
    floor: settings.number("floor") else 0,
    cap: settings.number("cap"),
    overflow: @read_route(line, settings),
    tags: @read_tags(line, settings),
  }
}

fn Parser.read_tags(edit self, line: Line, settings: Settings) -> List<Text> {
  tags = settings.all("tag")
  for tag in tags { _ = @first_tagged_on.get_or_insert(tag, line.number) }
  tags.map(tag => appearance(tag))
}

// A tag that no floor names is probably misspelled, and its project would lose a guarantee.
fn Parser.check_tags(self) {
  for tag, line in @first_tagged_on {
    if not @tags_with_floors.has(appearance(tag)) {
      message = "no floor in any block names the tag `{tag}`. "
        + "Check its spelling, or add `floor 0 for {tag}` to keep a tag that isn't in use"
      fail Mistake { line, message }
    }
  }
}

fn Parser.read_tag_floor(edit self, line: Line) -> TagFloor {
  refuse_block(line)
  [_, credits, "for", tag] = line.words else fail line.mistake("expected `floor CREDITS for TAG`")
  @tags_with_floors.add(appearance(tag))
  TagFloor { line: line.number, tag: appearance(tag), credits: line.read_number(credits) }
}

// A floor that covers nobody is refused, since a misspelled tag would silently drop a guarantee.
fn apply_floors(floors: [TagFloor], edit group: Recipient) {
  for floor in floors {
    if raise_floors(floor, edit group) == 0 {
      fail Mistake {
        line: floor.line,
        message: "no project in {group.name} has the tag `{floor.tag}`",
      }
    }
  }
}

// Returns how many projects have the tag.
fn raise_floors(floor: TagFloor, edit recipient: Recipient) -> Int {
  var covered = 0
  if recipient.tags.has(floor.tag) {
    recipient.floor = max(recipient.floor, floor.credits)
    covered += 1
  }

  for edit member in recipient.members { covered += raise_floors(floor, edit member) }
  covered
}

fn read_block_minimum(line: Line, edit block: BlockRules) {
  refuse_block(line)
  [_, amount, "each"] =
    line.words else fail line.mistake("expected `minimum CREDITS each` or `minimum PERCENT% each`")
  if block.minimum is some(earlier) {
    fail line.mistake("this block already has a `minimum … each`, on line {earlier.line}")
  }

  block.minimum = BlockMinimum { line: line.number, minimum: read_minimum(line, amount) }
}

fn read_minimum(line: Line, word: Str) -> Minimum {
  digits = word.strip_suffix("%") else return :credits(line.read_number(word))
  if digits.parse_digits(10) is some(number) and Percent.of(number) is some(percent) {
    return :percent(percent)
  }

  fail line.mistake("expected a whole percentage from 0% to 100%, but found `{word}`")
}

// A project keeps the first minimum that it's given, which is its own or else the nearest block's.
fn Parser.apply_minimum(edit self, minimum: Minimum, edit recipient: Recipient) {
  if recipient.kind is :project(request) and not @projects_with_minimums.has(recipient.name) {
    @projects_with_minimums.add(recipient.name)
    recipient.minimum = minimum.in_credits(request)
  }

  for edit member in recipient.members { @apply_minimum(minimum, edit member) }
}

fn Minimum.in_credits(self, request: Credits) -> Credits {
  match self {
    :credits(credits) => min(credits, request)
    :percent(percent) => Int((i128(request) * percent + 99) / 100)
  }
}

fn Parser.read_fund(edit self, line: Line) -> Fund {
  settings = line.settings(["overflow", "budget"])
  var fund = Fund {
    name: @declare(line),
    budget: settings.number("budget") else 0,
    weights: Map(),
    overflow: @read_route(line, settings),
  }

  if fund.overflow is some(next) and @declared_on.has(appearance(next)) {
    fail line.mistake("credits only run downhill, so `{next}` has to be a fund further down")
  }

  while line.opens_block and @next_in_block(line) is some(inner) { @read_target(inner, edit fund) }
  fund
}

fn Parser.read_target(edit self, line: Line, edit fund: Fund) {
  if line.keyword() != "to" {
    fail line.mistake("expected `to NAME`, but found `{line.keyword()}`")
  }

  refuse_block(line)
  name = line.subject("a name")
  if fund.weights.has(name) { fail line.mistake("{fund.name} already goes to `{name}`") }
  fund.weights[name] = @read_weight(line, line.settings(["weight"]))
  @targets.push(Target { line: line.number, name, fund: @funds.size })
}

fn Parser.read_route(edit self, line: Line, settings: Settings) -> Text? {
  fund = try settings.word("overflow")
  @routes.push(Route { line: line.number, fund })
  fund
}

fn Parser.check_routes(self) {
  fund_names = Set.of(@funds.map(fund => fund.name))
  for route in @routes {
    if not fund_names.has(route.fund) {
      fail Mistake { line: route.line, message: "there's no fund named `{route.fund}`" }
    }
  }
}

fn Parser.check_target(self, target: Target) {
  if target.name != pool_name and not @parent_of.has(target.name) {
    message = "there's no faculty, group or project named `{target.name}`"
    fail Mistake { line: target.line, message }
  }

  fund = @funds[target.fund]
  var inner: Str = target.name
  while @parent_of.get(inner) is some(outer) {
    if fund.weights.has(outer) {
      message = "{fund.name} already goes to `{target.name}`, through `{outer}`"
      fail Mistake { line: target.line, message }
    }

    inner = outer
  }
}

fn Parser.declare(edit self, line: Line) -> Text {
  name = line.subject("a name")
  looks = appearance(name)
  if looks == pool_name { fail line.mistake("`pool` is the name of the pool itself") }
  if @declared_on.get(looks) is some(earlier) {
    fail line.mistake("`{name}` is already declared on line {earlier}")
  }

  @declared_on[looks] = line.number
  name
}

fn Parser.read_weight(edit self, line: Line, settings: Settings) -> Weight {
  weight = settings.number("weight") else 1
  add_to_total(edit @total_weights, weight, "weights", line)
  weight
}

// Limiting these totals here means that no later sum of requests or weights can overflow.
fn add_to_total(edit total: Int, amount: Credits, what: Str, line: Line) {
  total += amount
  if total > max_credits {
    fail line.mistake("the {what} add up to more than {max_credits.with_commas()}")
  }
}
