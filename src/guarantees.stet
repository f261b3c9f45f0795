// What it means to meet the guarantees, for claims to use. None of this is built.
import ./account { Account, obeys }
import ./divide { max_credits }
import ./rules { Recipient, asked_for }

pub spec fn promised(recipient: Recipient) -> Int { min(recipient.floor, asked_for(recipient)) }

pub spec fn meets_guarantees(recipient: Recipient, account: Account) -> Bool {
  account.members.size == recipient.members.size
    and account.award >= promised(recipient)
    and every i in 0..recipient.members.size {
      meets_guarantees(recipient.members[i], account.members[i])
    }
}

// The names of all who got less than they were promised, in the order of the rules.
pub spec fn unmet_guarantees(recipient: Recipient, account: Account) -> [Text] {
  unmet_before(recipient, account, recipient.members.size)
}

// The same, for a recipient and its first `count` members.
pub spec fn unmet_before(recipient: Recipient, account: Account, count: Int) -> [Text] {
  if 0 < count <= min(recipient.members.size, account.members.size) {
    last = recipient.members[count - 1]
    return unmet_before(recipient, account, count - 1)
      + unmet_before(last, account.members[count - 1], last.members.size)
  }

  if account.award < promised(recipient) { [recipient.name] } else { [] }
}

// Everyone gets just as much of their guarantee in both.
pub spec fn pay_guarantees_alike(recipient: Recipient, one: Account, other: Account) -> Bool {
  one.members.size == other.members.size == recipient.members.size
    and min(one.award, promised(recipient)) == min(other.award, promised(recipient))
    and every i, member in recipient.members {
      pay_guarantees_alike(member, one.members[i], other.members[i])
    }
}

// The most that the requests and caps allow.
pub spec fn most(recipient: Recipient) -> Int {
  claim 0 <= result <= min(asked_for(recipient), max_credits)

  wanted = if recipient.kind is :project(request) {
    request
  } else {
    recipient.members.sum(member => most(member))
  }

  min(min(wanted, max_credits), recipient.cap else max_credits)
}

// The least that meets the guarantees, if they fit.
pub spec fn least(recipient: Recipient) -> Int {
  claim 0 <= result <= most(recipient)

  min(max(recipient.floor, recipient.members.sum(member => least(member))), most(recipient))
}

// No cap stands in the way of a guarantee.
pub spec fn guarantees_fit(recipient: Recipient) -> Bool {
  promised(recipient) <= most(recipient)
    and recipient.members.sum(member => least(member)) <= most(recipient)
    and every member in recipient.members { guarantees_fit(member) }
}

pub proof fn award_is_within_most(recipient: Recipient, account: Account) {
  require obeys(recipient, account)
  claim account.award <= most(recipient)

  prove every i in 0..recipient.members.size {
    account.members[i].award <= most(recipient.members[i])
  } by {
    award_is_within_most(recipient.members[i], account.members[i])
  }
}

// If any awards at all meet the guarantees, then they fit, and `least` is no more than those cost.
pub proof fn any_solution_costs_least(recipient: Recipient, account: Account) {
  require obeys(recipient, account), meets_guarantees(recipient, account)
  claim guarantees_fit(recipient) and least(recipient) <= account.award

  award_is_within_most(recipient, account)
  prove every i in 0..recipient.members.size {
    guarantees_fit(recipient.members[i]) and least(recipient.members[i]) <= account.members[i].award
  } by {
    any_solution_costs_least(recipient.members[i], account.members[i])
  }
}
