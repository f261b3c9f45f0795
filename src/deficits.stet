// Finds the projects that get something but less than their minimum, and the floors that need them.
part proofs/deficits

import ./account { Account, obeys }
import ./divide { Credits }
import ./floors { demand }
import ./guarantees { most }
import ./minimums_spec {
  has_figures, has_project, has_unique_names, is_needed, is_needed_by, most_without,
}
import ./rules { Recipient }

pub data Deficit {
  name: Text,
  award: Credits,
  minimum: Credits,
  needed_by: Text? = none,  // the owner of the nearest floor that needs the project
}

pub fn Deficit.is_short(self) -> Bool { @needed_by is none }

// `loss` is how much less the recipient around the project could take without it.
data Stake { deficit: Deficit, loss: Credits }

// The figures are the project's, and the floor that's named needs it. If none is named, none does.
pub spec fn is_accurate(deficit: Deficit, top: Recipient, account: Account) -> Bool {
  0 < deficit.award < deficit.minimum
    and has_figures(top, account, deficit.name, deficit.award, deficit.minimum)
    and if has_unique_names(top) {
      match deficit.needed_by {
        some(owner) => is_needed_by(top, deficit.name, owner)
        none => not is_needed(top, deficit.name)
      }
    }
}

// Every project has at least its minimum or nothing, or else is one of these.
pub spec fn has_minimums_except(recipient: Recipient, account: Account, names: [Text]) -> Bool {
  account.members.size == recipient.members.size
    and (if recipient.kind is :project(_) {
      account.award == 0 or account.award >= recipient.minimum or names.has(recipient.name)
    })
    and every i, member in recipient.members {
      has_minimums_except(member, account.members[i], names)
    }
}

// In the order of the rules.
pub fn deficits(top: Recipient, account: Account) -> List<Deficit> {
  proved require obeys(top, account)
  claim every deficit in result { is_accurate(deficit, top, account) }
  claim has_minimums_except(top, account, result.map(deficit => deficit.name))

  stakes_in(top, account).map(stake => stake.deficit)
}

fn stakes_in(recipient: Recipient, account: Account) -> List<Stake> {
  proved require obeys(recipient, account)
  claim every stake in result { is_stake_in(stake, recipient, account) }
  claim has_minimums_except(recipient, account, names_of(result))

  var stakes = List<Stake>()
  if recipient.kind is :project(request) and 0 < account.award < recipient.minimum {
    deficit = Deficit { name: recipient.name, award: account.award, minimum: recipient.minimum }
    stakes.push(Stake { deficit, loss: request })
  }

  spec own = stakes
  for i, member in recipient.members {
    invariant i > 0 or stakes == own
    invariant every stake in stakes { is_stake_below(stake, recipient, account) }

    spec earlier = stakes
    inner = stakes_in(member, account.members[i])
    proof stakes_join(recipient, account, i, earlier, inner)
    stakes.append(inner)
  }

  prove has_minimums_except(recipient, account, names_of(stakes))
  if stakes.is_empty() { return stakes }

  wanted = demand(recipient)
  for edit stake in stakes { stake.pass_through(recipient, wanted) }
  stakes
}

// What's wanted beyond the recipient's cap makes up for some of the loss.
fn Stake.pass_through(edit self, recipient: Recipient, wanted: Credits) {
  with_it = min(wanted, recipient.cap else wanted)
  without_it = min(wanted - @loss, with_it)
  @loss = with_it - without_it
  if @deficit.needed_by is none and without_it < min(recipient.floor, with_it) {
    @deficit.needed_by = recipient.name
  }
}

// The one with the smallest exact fraction of its minimum, or the last of those that tie.
pub fn furthest_short(found: [Deficit]) -> Deficit? {
  claim (result is none) == every deficit in found { not deficit.is_short() }
  claim if result is some(chosen) { chosen.is_short() and found.has(chosen) }

  var furthest: Deficit? = none
  for deficit in found {
    if not deficit.is_short() { continue }
    if furthest is some(earlier) and earlier.is_further_short_than(deficit) { continue }
    furthest = deficit
  }

  furthest
}

fn Deficit.is_further_short_than(self, other: Deficit) -> Bool {
  i128(@award) * other.minimum < i128(other.award) * @minimum
}
