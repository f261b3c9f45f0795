// Finds the guarantees that the awards don't meet.
import ./account { Account, obeys }
import ./divide { Credits }
import ./floors { capacity }
import ./guarantees { meets_guarantees, unmet_before, unmet_guarantees }
import ./rules { Recipient }

pub type Cause = cap(owner: Text, credits: Credits) | caps_inside | small_pool

pub data Shortfall { name: Text, guarantee: Credits, award: Credits, cause: Cause }

// A floor promises nothing beyond what was asked for.
pub fn guarantee(recipient: Recipient) -> Credits { min(recipient.floor, recipient.request()) }

// Lists the shortfalls at or inside a recipient. `outer_cause` is what limits the group around it.
pub fn shortfalls(
  recipient: Recipient,
  account: Account,
  outer_cause: Cause = :small_pool,
) -> List<Shortfall> {
  proved require obeys(recipient, account)
  claim result.is_empty() == meets_guarantees(recipient, account)
  claim result.map(shortfall => shortfall.name) == unmet_guarantees(recipient, account)

  cause: Cause = if recipient.cap is some(cap) and account.award == cap {
    :cap(recipient.name, cap)
  } else {
    outer_cause
  }

  var found = List<Shortfall>()
  if account.award < guarantee(recipient) {
    is_full_below_cap = account.award == capacity(recipient) and recipient.cap != account.award
    found.push(Shortfall {
      name: recipient.name,
      guarantee: guarantee(recipient),
      award: account.award,
      cause: if is_full_below_cap { :caps_inside } else { cause },
    })
  }

  for i, member in recipient.members {
    invariant found.is_empty()
      == (account.award >= guarantee(recipient)
        and every j in 0..i { meets_guarantees(recipient.members[j], account.members[j]) })
    invariant found.map(shortfall => shortfall.name) == unmet_before(recipient, account, i)

    found.append(shortfalls(member, account.members[i], cause))
  }

  found
}
