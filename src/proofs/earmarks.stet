part of earmarks

// The receipts put all of a gain down to these funds if it's from one of them, and otherwise none.
spec fn is_traced(
  funds: [Text],
  recipient: Recipient,
  before: Account,
  after: Account,
  source: Source,
) -> Bool {
  paid_by(funds, recipient, after) - paid_by(funds, recipient, before)
    == if is_one_of(source, funds) { after.award - before.award } else { 0 }
}

proof fn members_are_traced(
  funds: [Text],
  group: Recipient,
  before: Account,
  after: Account,
  source: Source,
  count: Int,
) {
  require 0 <= count <= group.members.size
  require obeys(group, before) and obeys(group, after) and group.kind is not :project(_)
  require every i, member in group.members {
    is_traced(funds, member, before.members[i], after.members[i], source)
  }

  spec gain =
    after.members[..count].sum(each => each.award) - before.members[..count].sum(each => each.award)
  claim paid_to_first(funds, group, after, count) - paid_to_first(funds, group, before, count)
    == if is_one_of(source, funds) { gain } else { 0 }

  if count > 0 {
    members_are_traced(funds, group, before, after, source, count - 1)
  }
}

pub proof fn pour_is_traced(
  funds: [Text],
  recipient: Recipient,
  before: Account,
  after: Account,
  offered: Int,
  source: Source,
) {
  require obeys(recipient, before) and obeys(recipient, after)
  require is_poured(recipient, before, after, offered, source)
  claim is_traced(funds, recipient, before, after, source)

  if offered <= 0 or recipient.kind is :project(_) { return }
  let_in = min(offered, allowance(recipient, before))
  prove every i, member in recipient.members {
    is_traced(funds, member, before.members[i], after.members[i], source)
  } by {
    share = fair_share(let_in, true_bids(recipient, before, source), i)
    pour_is_traced(funds, member, before.members[i], after.members[i], share, source)
  }

  members_are_traced(funds, recipient, before, after, source, recipient.members.size)
}

proof fn delivery_is_traced(
  funds: [Text],
  fund: Fund,
  recipient: Recipient,
  before: Account,
  after: Account,
  claimant: Claimant,
  portion: Portion,
) {
  require obeys(recipient, before) and obeys(recipient, after)
  require is_delivered(fund, recipient, before, after, claimant, portion)
  claim is_traced(funds, recipient, before, after, :fund(fund.name))

  if fund.weights.has(recipient.name) {
    pour_is_traced(funds, recipient, before, after, portion.credits, :fund(fund.name))
    return
  }

  if recipient.kind is :project(_) { return }
  prove every k in 0..claimant.members.size {
    i = claimant.members[k].position
    is_traced(funds, recipient.members[i], before.members[i], after.members[i], :fund(fund.name))
  } by {
    i = claimant.members[k].position
    delivery_is_traced(
      funds,
      fund,
      recipient.members[i],
      before.members[i],
      after.members[i],
      claimant.members[k],
      portion.members[k],
    )
  }

  members_are_traced(funds, recipient, before, after, :fund(fund.name), recipient.members.size)
}

// Credits are taken from one holder, and some of them are given to another.
proof fn transfer_adds_up(
  names: [Text],
  before: Books,
  after: Books,
  from: Text,
  to: Text,
  credits: Int,
) {
  require every holder: Text {
    kept = if holder == from { 0 } else { before.held_by(holder) }
    after.held_by(holder) == kept + if holder == to { credits } else { 0 }
  }

  claim names.sum(name => after.held_by(name)) - names.sum(name => before.held_by(name))
    == names.count(name => name == to) * credits
      - names.count(name => name == from) * before.held_by(from)

  if not names.is_empty() {
    transfer_adds_up(names[..names.size - 1], before, after, from, to, credits)
  }
}

pub proof fn emptying_leaks_nothing(
  names: [Text],
  funds: [Fund],
  which: Int,
  top: Recipient,
  before: Account,
  after: Account,
  old_books: Books,
  books: Books,
) {
  require no_route_leaves(names, funds) and 0 <= which < funds.size
  require obeys(top, before) and obeys(top, after)
  require is_emptied(funds[which], top, before, after, old_books, books)
  claim paid_or_held(names, top, after, books) >= paid_or_held(names, top, before, old_books)

  fund = funds[which]
  credits = old_books.held_by(fund.name)
  prove every payout: Payout {
    if is_paid_out(payout, fund, credits, top, before, after) {
      is_traced(names, top, before, after, :fund(fund.name))
    }
  } by {
    delivery_is_traced(names, fund, top, before, after, payout.claimant, payout.portion)
  }

  left_over = credits - (after.award - before.award)
  transfer_adds_up(names, old_books, books, fund.name, fund.overflow else fund.name, left_over)
}
