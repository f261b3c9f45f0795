// Leaves out the projects that can't get enough to work with, and pours the credits without them.
part proofs/selection

import ./account { Account, obeys }
import ./allocate { Allocation, allocate }
import ./deficits { Deficit, deficits, furthest_short, has_minimums_except, is_accurate }
import ./floors { floor_shares_decide_guarantees, has_same_needs, same_needs_give_same_shares }
import ./guarantees { least, most, pay_guarantees_alike, unmet_guarantees }
import ./minimums_spec {
  floor_needs, has_figures, has_project, has_unique_names, is_needed, is_withdrawn, most_without,
}
import ./rules { Recipient, Rules }
import ./shortfalls { shortfalls }

pub data Selection {
  allocation: Allocation,
  left_out: Map<Text, Deficit>,  // for each, who'd be short if it alone came back
  kept: List<Deficit>,           // below their minimums, since a floor needs them
}

data Pouring { poured: ProofOnly<Rules>, allocation: Allocation, deficits: List<Deficit> }

// It's what `allocate` gives for the poured rules, and who's then below their minimum.
spec fn Pouring.is_faithful(self) -> Bool {
  allocate(@poured) returns _
    and identical(allocate(@poured), @allocation)
    and has_minimums_except(@poured.top, @allocation.top, @deficits.map(deficit => deficit.name))
    and every deficit in @deficits { is_accurate(deficit, @poured.top, @allocation.top) }
}

// It follows these rules, except that these projects request nothing.
spec fn Pouring.leaves_out(self, rules: Rules, projects: [Text]) -> Bool {
  @is_faithful()
    and @poured.credits == rules.credits
    and identical(@poured.funds, rules.funds)
    and is_withdrawn(rules.top, @poured.top, projects)
}

// If that project alone came back, someone would be short, with these figures.
spec fn is_obstacle(deficit: Deficit, project: Text, rules: Rules, left_out: [Text]) -> Bool {
  deficit.needed_by is none and any trial: Pouring {
    trial.leaves_out(rules, left_out.filter(other => other != project))
      and trial.deficits.has(deficit)
  }
}

pub fn select(rules: Rules) -> Selection {
  claim terminates
  claim result.allocation.top.award + result.allocation.books.total_unspent() == rules.credits
  claim obeys(rules.top, result.allocation.top)

  // All that's proved of `allocate` holds here, with those left out requesting nothing.
  claim any last: Pouring {
    last.leaves_out(rules, result.left_out.keys())
      and identical(result.allocation, Allocation {
        ..last.allocation,
        shortfalls: result.allocation.shortfalls,
      })
      and result.kept == last.deficits
  }

  // Every project gets at least its minimum or nothing, unless it's listed with a floor that needs
  // it.
  claim has_minimums_except(
    rules.top,
    result.allocation.top,
    result.kept.map(deficit => deficit.name),
  )
  claim every deficit in result.kept { deficit.needed_by is not none }

  // No project is left out if bringing it alone back would leave nobody short.
  claim every name, deficit in result.left_out {
    is_obstacle(deficit, name, rules, result.left_out.keys())
  }

  // A minimum never costs anyone any part of a guarantee, even if they can't all be met.
  claim if has_unique_names(rules.top) {
    pay_guarantees_alike(rules.top, result.allocation.top, allocate(rules).top)
  }

  claim result.allocation.shortfalls.map(shortfall => shortfall.name)
    == unmet_guarantees(rules.top, result.allocation.top)

  var pouring = Pouring.new(rules), left_out = Map<Text, Deficit>()
  proof leaving_nobody_out_changes_nothing(rules.top, left_out.keys())
  while furthest_short(pouring.deficits) is some(deficit) {
    invariant pouring.leaves_out(rules, left_out.keys())

    // Only a project that no floor needs is left out.
    invariant if has_unique_names(rules.top) { are_floors_intact(rules.top, left_out.keys()) }
    decreases count_still_in(rules.top, left_out.keys())

    spec earlier = left_out.keys()
    spec short = deficit
    left_out[deficit.name] = deficit
    proof short_project_can_go(
      rules.top,
      pouring.poured.top,
      pouring.allocation.top,
      short,
      earlier,
      left_out.keys(),
    )
    pouring = pour_without(rules, left_out.keys())
  }

  loop {
    decreases left_out.size

    spec earlier = left_out.keys()
    came_back = bring_back(rules, edit left_out, edit pouring)
    proof fewer_keep_floors_intact(rules.top, earlier, left_out.keys())
    if not came_back { break }
  }

  spec reduced = pouring.poured.top
  proof withdrawal_keeps_rules(
    rules.top,
    reduced,
    left_out.keys(),
    pouring.allocation.top,
    pouring.deficits.map(deficit => deficit.name),
  )
  prove if has_unique_names(rules.top) {
    pay_guarantees_alike(rules.top, pouring.allocation.top, allocate(rules).top)
  } by {
    intact_floors_need_the_same(rules.top, reduced, left_out.keys())
    same_needs_give_same_shares(reduced, rules.top, pouring.allocation.top, rules.credits)
    floor_shares_decide_guarantees(
      rules.top,
      pouring.allocation.top,
      allocate(rules).top,
      rules.credits,
    )
  }

  // A guarantee depends on the requests as they were written.
  var allocation = take pouring.allocation
  allocation.shortfalls = shortfalls(rules.top, allocation.top)
  Selection { allocation, left_out, kept: pouring.deficits }
}

// Goes once through those left out, latest first. Returns whether any came back.
fn bring_back(rules: Rules, edit left_out: Map<Text, Deficit>, edit pouring: Pouring) -> Bool {
  proved require pouring.leaves_out(rules, left_out.keys())
  claim pouring.leaves_out(rules, left_out.keys())
  claim every name, _ in left_out { (old left_out).has(name) }
  claim result == (left_out.size < (old left_out).size)
  claim if (old pouring).has_nobody_short() { pouring.has_nobody_short() }
  claim result
    or every name, deficit in left_out { is_obstacle(deficit, name, rules, left_out.keys()) }

  names = left_out.keys()
  for at, name in reverse names {
    invariant pouring.leaves_out(rules, left_out.keys())
    invariant left_out.size <= names.size and every i in 0..at { left_out.has(names[i]) }
    invariant if left_out.size == names.size {
      left_out.keys() == names and every i in at..names.size {
        left_out.get(names[i]) is some(deficit) and is_obstacle(deficit, names[i], rules, names)
      }
    }

    others = left_out.keys().filter(other => other != name)
    trial = pour_without(rules, others)
    if obstacle(name, trial.deficits) is some(deficit) {
      left_out[name] = deficit
    } else {
      left_out.retain((other, _) => other != name)
      prove left_out.keys() == others
      pouring = trial
    }
  }

  left_out.size < names.size
}

// The project's own deficit if it's short, and otherwise that of whoever is furthest short.
fn obstacle(project: Str, found: [Deficit]) -> Deficit? {
  own = found.first_where(deficit => deficit.name == project and deficit.is_short())
    else return furthest_short(found)
  own
}

fn pour_without(rules: Rules, projects: [Text]) -> Pouring {
  claim result.leaves_out(rules, projects)

  Pouring.new(without(rules, projects))
}

fn Pouring.new(rules: Rules) -> Pouring {
  claim identical(result.poured, rules) and result.is_faithful()

  allocation = allocate(rules)
  Pouring { poured: proof_only(rules), deficits: deficits(rules.top, allocation.top), allocation }
}

// The same rules, but these projects request nothing.
fn without(rules: Rules, projects: [Text]) -> Rules {
  claim identical(result, Rules { ..rules, top: result.top })
  claim is_withdrawn(rules.top, result.top, projects)

  var reduced = copy rules
  withdraw(edit reduced.top, Set.of(projects), proof_only(projects))
  reduced
}

fn withdraw(edit recipient: Recipient, projects: Set<Text>, listed: ProofOnly<[Text]>) {
  proved require every name: Text { projects.has(name) == listed.has(name) }
  claim is_withdrawn(old recipient, recipient, listed)

  if recipient.kind is :project(_) and projects.has(recipient.name) { recipient.kind = :project(0) }
  for edit member in recipient.members { withdraw(edit member, projects, listed) }
}
