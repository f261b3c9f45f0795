import ./allocate { allocate }
import ./parse { parse }

fn deficits_on(text: Str) -> List<Deficit> {
  parsed = parse(text)
  deficits(parsed.top, allocate(parsed).top)
}

fn verdicts(text: Str) -> Text {
  deficits_on(text).map(deficit => "{deficit.name}: {deficit.needed_by else "short"}").join(", ")
}

test "a project is short between 0 and its minimum, unless it has a floor of its own" {
  text = `
    pool 31
    project enough request 99 minimum 10
    project below request 99 minimum 11
    project floored request 99 minimum 12 floor 1
    project empty request 99 minimum 10 weight 0
    `
  expect verdicts(text) == "below: short, floored: floored"
}

// The verdict on a project that's below its minimum, in a group that's in a faculty.
fn verdict(faculty: Str, group: Str, neighbor: Str) -> Text {
  verdicts("""
    pool 20
    faculty f {faculty} \{
      group g {group} \{
        project a request 50 minimum 50
        project b {neighbor}
      }
      project c request 10
    }
    """)
}

test "a group's floor needs a project just when the others could take less of it" {
  expect verdict("", "floor 40", "request 40") == "a: short"
  expect verdict("", "floor 41", "request 40") == "a: g"
  expect verdict("", "floor 999", "request 40") == "a: g"
  expect verdict("", "floor 40", "request 40 weight 0") == "a: short"
}

test "the caps on or inside a floor's owner count, and those above it don't" {
  expect verdict("", "floor 40", "request 99 cap 39") == "a: g"
  expect verdict("", "floor 41 cap 40", "request 40") == "a: short"
  expect verdict("floor 999", "cap 40", "request 40") == "a: short"
  expect verdict("floor 999", "cap 41", "request 40") == "a: f"
  expect verdict("cap 20", "floor 41", "request 40") == "a: g"
}

test "the nearest floor that needs a project is named" {
  expect verdict("floor 51", "floor 41", "request 40") == "a: g"
  expect verdict("floor 51", "floor 40", "request 40") == "a: f"
}

fn furthest_of(figures: [(Credits, Credits)]) -> Text {
  found = List.filled_by(figures.size, i => {
    Deficit { name: "p{i}", award: figures[i].0, minimum: figures[i].1 }
  })

  furthest_short(found)?.name else "nobody"
}

test "the furthest short has the smallest exact fraction, and is the last in a tie" {
  large = 1_000_000_000_000_000_000
  expect furthest_of([]) == "nobody"
  expect furthest_of([(1, 2), (30, 100), (400, 900)]) == "p1"
  expect furthest_of([(1, 3), (20, 60), (1, 2)]) == "p1"
  expect furthest_of([(large - 2, large - 1), (large - 1, large)]) == "p0"
}
