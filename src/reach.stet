// What it means for credits to reach a project that has room, for claims to use. This looks only at
// the rules and the awards, and not at how they were poured. None of it is built.
part proofs/reach

import ./account { Account, obeys }
import ./divide { max_credits }
import ./flow { room_with }
import ./guarantees { meets_guarantees }
import ./history { Source }
import ./rules { Fund, Recipient, Rules }

spec fn is_below_cap(recipient: Recipient, account: Account) -> Bool {
  if recipient.cap is some(cap) { account.award < cap } else { true }
}

// A project at or inside this recipient is short of its request, and no full cap or weight of 0
// stands in the way.
pub spec fn reaches_room(recipient: Recipient, account: Account) -> Bool {
  if not is_below_cap(recipient, account) { return false }
  if recipient.kind is :project(request) { return account.award < request }
  any i in 0..min(recipient.members.size, account.members.size) {
    recipient.members[i].weight > 0 and reaches_room(recipient.members[i], account.members[i])
  }
}

// The same, by way of one of a fund's recipients.
pub spec fn fund_reaches_room(fund: Fund, recipient: Recipient, account: Account) -> Bool {
  if fund.weights.get(recipient.name) is some(weight) {
    return weight > 0 and reaches_room(recipient, account)
  }

  is_below_cap(recipient, account)
    and any i in 0..min(recipient.members.size, account.members.size) {
      fund_reaches_room(fund, recipient.members[i], account.members[i])
    }
}

// The holder is the pool or a fund, and no project that it reaches has room.
pub spec fn is_dead_end(holder: Text, rules: Rules, top: Account) -> Bool {
  (holder == rules.top.name and not reaches_room(rules.top, top)) or any fund in rules.funds {
    fund.name == holder and not fund_reaches_room(fund, rules.top, top)
  }
}

// Every route leads to a fund, and a fund's leads to a later one. `parse` refuses other rules.
pub spec fn routes_run_downhill(rules: Rules) -> Bool {
  routes_lead_to(rules.funds, rules.top) and every k, fund in rules.funds {
    if fund.overflow is some(next) { is_fund_from(rules.funds, k + 1, next) }
  }
}

pub spec fn routes_lead_to(funds: [Fund], recipient: Recipient) -> Bool {
  (if recipient.overflow is some(name) { is_fund_from(funds, 0, name) })
    and every member in recipient.members { routes_lead_to(funds, member) }
}

pub spec fn is_fund_from(funds: [Fund], first: Int, name: Text) -> Bool {
  any k in 0..funds.size { k >= first and funds[k].name == name }
}

// No award at or inside the recipient has gone down.
pub spec fn only_gains(recipient: Recipient, before: Account, after: Account) -> Bool {
  after.award >= before.award
    and before.members.size == after.members.size == recipient.members.size
    and every i in 0..recipient.members.size {
      only_gains(recipient.members[i], before.members[i], after.members[i])
    }
}
