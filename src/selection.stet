// Leaves out the projects that can't get enough to work with, and pours the credits without them.
import ./allocate { Allocation, allocate }
import ./deficits { Deficit, deficits, furthest_short }
import ./rules { Recipient, Rules }
import ./shortfalls { shortfalls }

pub data Selection {
  allocation: Allocation,
  left_out: Map<Text, Deficit>,  // for each, who'd be short if it alone came back
  kept: List<Deficit>,           // below their minimums, since a floor needs them
}

data Pouring { allocation: Allocation, deficits: List<Deficit> }

fn Pouring.new(rules: Rules) -> Pouring {
  allocation = allocate(rules)
  Pouring { deficits: deficits(rules.top, allocation.top), allocation }
}

pub fn select(rules: Rules) -> Selection {
  var pouring = Pouring.new(rules), left_out = Map<Text, Deficit>()
  while furthest_short(pouring.deficits) is some(deficit) {
    left_out[deficit.name] = deficit
    pouring = Pouring.new(without(rules, left_out.keys()))
  }

  while bring_back(rules, edit left_out, edit pouring) {}

  // A guarantee depends on the requests as they were written.
  var allocation = take pouring.allocation
  if not left_out.is_empty() {
    allocation.shortfalls = shortfalls(rules.top, allocation.top)
  }

  Selection { allocation, left_out, kept: pouring.deficits }
}

// Goes once through those left out, latest first. Returns whether any came back.
fn bring_back(rules: Rules, edit left_out: Map<Text, Deficit>, edit pouring: Pouring) -> Bool {
  names = left_out.keys()
  for name in reverse names {
    trial = Pouring.new(without(rules, left_out.keys().filter(other => other != name)))
    if obstacle(name, trial.deficits) is some(deficit) {
      left_out[name] = deficit
    } else {
      left_out.retain((other, _) => other != name)
      pouring = trial
    }
  }

  left_out.size < names.size
}

// The project's own deficit if it's short, and otherwise that of whoever is furthest short.
fn obstacle(project: Str, found: [Deficit]) -> Deficit? {
  own = found.first_where(deficit => deficit.name == project and deficit.is_short())
    else return furthest_short(found)
  own
}

// The same rules, but these projects request nothing.
fn without(rules: Rules, projects: [Text]) -> Rules {
  var reduced = copy rules
  withdraw(edit reduced.top, Set.of(projects))
  reduced
}

fn withdraw(edit recipient: Recipient, projects: Set<Text>) {
  if recipient.kind is :project(_) and projects.has(recipient.name) { recipient.kind = :project(0) }
  for edit member in recipient.members { withdraw(edit member, projects) }
}
