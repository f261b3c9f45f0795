// Which sources a project's receipts may name, for claims to use. This looks only at the rules and
// the receipts, and not at how they were poured. None of it is built.
part proofs/provenance

import ./account { Account, has_no_receipts }
import ./divide { fair_share }
import ./flow { allowance, is_poured, true_bids }
import ./fund_flow { is_delivered, stands_for }
import ./history { Source }
import ./levels { Claimant }
import ./pool_flow { PoolStages, is_pool_poured, is_poured_by, pool_share, unplaced }
import ./portions { Portion, fits }
import ./rules { Fund, Recipient, Rules }

// No project has a receipt from a source that the rules don't let reach it.
pub spec fn receipts_are_possible(rules: Rules, top: Account) -> Bool {
  every source: Source {
    keeps_to_its_paths(source, rules.funds, rules.top, top, source is :pool | :rest_of_pool)
  }
}

// `from_above` says whether the source's credits can run down to this recipient from its group.
pub spec fn keeps_to_its_paths(
  source: Source,
  funds: [Fund],
  recipient: Recipient,
  account: Account,
  from_above: Bool,
) -> Bool {
  arrives = from_above or enters_at(source, funds, recipient)
  if recipient.kind is :project(_) {
    return arrives or every receipt in account.receipts { receipt.source != source }
  }

  every i in 0..min(recipient.members.size, account.members.size) {
    member = recipient.members[i]
    keeps_to_its_paths(
      source,
      funds,
      member,
      account.members[i],
      arrives and runs_into(source, member),
    )
  }
}

// The recipient owns the floor or the route, or has a weight in the fund.
pub spec fn enters_at(source: Source, funds: [Fund], recipient: Recipient) -> Bool {
  match source {
    :floor(owner) => owner == recipient.name
    :rest_of(sender) => sender == recipient.name and recipient.overflow is not none
    :fund(name) => any fund in funds {
      fund.name == name and (fund.weights.get(recipient.name) else 0) > 0
    }
    :pool | :rest_of_pool => false
  }
}

pub spec fn runs_into(source: Source, member: Recipient) -> Bool {
  member.weight > 0 or source is :floor(_)
}
