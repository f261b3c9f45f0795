// Finds the projects that get something but less than their minimum, and the floors that need them.
import ./account { Account }
import ./divide { Credits }
import ./floors { demand }
import ./rules { Recipient }

pub data Deficit {
  name: Text,
  award: Credits,
  minimum: Credits,
  needed_by: Text? = none,  // the owner of the nearest floor that needs the project
}

pub fn Deficit.is_short(self) -> Bool { @needed_by is none }

// `loss` is how much less the recipient around the project could take without it.
data Stake { deficit: Deficit, loss: Credits }

// In the order of the rules.
pub fn deficits(top: Recipient, account: Account) -> List<Deficit> {
  stakes_in(top, account).map(stake => stake.deficit)
}

fn stakes_in(recipient: Recipient, account: Account) -> List<Stake> {
  var stakes = List<Stake>()
  if recipient.kind is :project(request) and 0 < account.award < recipient.minimum {
    deficit = Deficit { name: recipient.name, award: account.award, minimum: recipient.minimum }
    stakes.push(Stake { deficit, loss: request })
  }

  for i, member in recipient.members { stakes.append(stakes_in(member, account.members[i])) }
  if stakes.is_empty() { return stakes }

  wanted = demand(recipient)
  for edit stake in stakes { stake.pass_through(recipient, wanted) }
  stakes
}

// What's wanted beyond the recipient's cap makes up for some of the loss.
fn Stake.pass_through(edit self, recipient: Recipient, wanted: Credits) {
  with_it = min(wanted, recipient.cap else wanted)
  without_it = min(wanted - @loss, with_it)
  @loss = with_it - without_it
  if @deficit.needed_by is none and without_it < min(recipient.floor, with_it) {
    @deficit.needed_by = recipient.name
  }
}

// The one with the smallest exact fraction of its minimum, or the last of those that tie.
pub fn furthest_short(found: [Deficit]) -> Deficit? {
  var furthest: Deficit? = none
  for deficit in found {
    if not deficit.is_short() { continue }
    if furthest is some(earlier) and earlier.is_further_short_than(deficit) { continue }
    furthest = deficit
  }

  furthest
}

fn Deficit.is_further_short_than(self, other: Deficit) -> Bool {
  i128(@award) * other.minimum < i128(other.award) * @minimum
}
