part of allocate

// Credits only lie in funds that are still to be emptied, or in ones that reach nobody with room.
spec fn only_later_funds_wait(rules: Rules, top: Account, books: Books, emptied: Int) -> Bool {
  every holder: Text {
    books.held_by(holder) == 0
      or is_fund_from(rules.funds, emptied, holder)
      or any fund in rules.funds {
        fund.name == holder and not fund_reaches_room(fund, rules.top, top)
      }
  }
}

proof fn overflow_only_goes_to_funds(
  funds: [Fund],
  holder: Text,
  group: Recipient,
  account: Account,
  let_in: Int,
  count: Int,
) {
  require routes_lead_to(funds, group) and not is_fund_from(funds, 0, holder)
  claim overflow_of_members(holder, group, account, let_in, count) == 0

  if not (0 < count <= min(group.members.size, account.members.size)) { return }
  last = group.members[count - 1]
  inner = account.members[count - 1]
  share = fair_share(let_in, true_bids(group, account, :pool), count - 1)
  overflow_only_goes_to_funds(funds, holder, group, account, let_in, count - 1)
  overflow_only_goes_to_funds(
    funds,
    holder,
    last,
    inner,
    min(share, allowance(last, inner)),
    last.members.size,
  )
}

proof fn dead_ends_stay_so(rules: Rules, before: Account, after: Account) {
  require only_gains(rules.top, before, after)
  claim every fund in rules.funds {
    if fund_reaches_room(fund, rules.top, after) { fund_reaches_room(fund, rules.top, before) }
  } by {
    gains_make_no_room(fund, rules.top, before, after)
  }
}

proof fn steps_give_possible_receipts(rules: Rules, stages: Stages, end: Stage) {
  require follows_the_steps(rules, stages, end)
  claim receipts_are_possible(rules, end.top)

  top = rules.top
  funded = stages.funded[rules.funds.size].top
  after_budgets = max(0, rules.credits - stages.floored.award - total_budget(rules.funds))
  rest = max(0, after_budgets - true_room(top, stages.floored, :pool))
  prove every source: Source {
    keeps_to_its_paths(source, rules.funds, top, end.top, source is :pool | :rest_of_pool)
  } by {
    is_pool = source is :pool | :rest_of_pool
    stage_keeps_to_paths(source, rules, stages, end, rules.funds.size)
    if true_room(top, funded, :rest_of_pool) > 0 {
      pour_keeps_to_paths(source, rules.funds, top, funded, end.top, is_pool, rest, :rest_of_pool)
    }
  }
}

proof fn stage_keeps_to_paths(source: Source, rules: Rules, stages: Stages, end: Stage, k: Int) {
  require follows_the_steps(rules, stages, end) and 0 <= k <= rules.funds.size

  spec is_pool = source is :pool | :rest_of_pool
  claim keeps_to_its_paths(source, rules.funds, rules.top, stages.funded[k].top, is_pool)

  Rules { credits, top, funds } = rules
  Stages { start, floored, funded } = stages
  after = funded[k].top
  if k == 0 {
    blank_keeps_to_paths(source, funds, top, start, is_pool)
    floors_keep_to_paths(source, funds, top, start, floored, is_pool, credits)
    after_budgets = max(0, credits - floored.award - total_budget(funds))
    pool_keeps_to_paths(source, funds, top, floored, after, is_pool, after_budgets)
    return
  }

  stage_keeps_to_paths(source, rules, stages, end, k - 1)
  fund = funds[k - 1]
  before = funded[k - 1]
  prove every payout: Payout {
    if is_paid_out(payout, fund, before.books.held_by(fund.name), top, before.top, after) {
      keeps_to_its_paths(source, funds, top, after, is_pool)
    }
  } by {
    Payout { claimant, portion } = payout
    fund_keeps_to_paths(source, funds, top, before.top, after, is_pool, k - 1, claimant, portion)
  }
}

proof fn held_budgets_keep_earmarks(rules: Rules, stage: Stage, spare: Int) {
  require spare == max(0, rules.credits - least(rules.top))
  require every name: Text {
    stage.books.held_by(name) >= set_aside_for(name, rules.funds, spare)
  }

  claim keeps_earmarks(rules, stage.top, stage.books)
}

proof fn fund_keeps_earmarks(rules: Rules, k: Int, before: Stage, after: Stage) {
  require 0 <= k < rules.funds.size and obeys(rules.top, before.top) and obeys(rules.top, after.top)
  require is_emptied(rules.funds[k], rules.top, before.top, after.top, before.books, after.books)
  require keeps_earmarks(rules, before.top, before.books)
  claim keeps_earmarks(rules, after.top, after.books)

  Rules { top, funds, .. } = rules
  prove every names: List<Text> {
    if no_route_leaves(names, funds) {
      paid_or_held(names, top, after.top, after.books)
        >= paid_or_held(names, top, before.top, before.books)
    }
  } by {
    emptying_leaks_nothing(names, funds, k, top, before.top, after.top, before.books, after.books)
  }
}

proof fn rest_keeps_earmarks(rules: Rules, before: Stage, after: Stage, credits: Int) {
  require obeys(rules.top, before.top) and obeys(rules.top, after.top)
  require is_rest_poured(rules.top, before.top, after.top, credits, :rest_of_pool)
  require every name: Text { after.books.held_by(name) >= before.books.held_by(name) }
  require keeps_earmarks(rules, before.top, before.books)
  claim keeps_earmarks(rules, after.top, after.books)

  prove every names: List<Text> {
    paid_or_held(names, rules.top, after.top, after.books)
      >= paid_or_held(names, rules.top, before.top, before.books)
  } by {
    if true_room(rules.top, before.top, :rest_of_pool) > 0 {
      pour_is_traced(names, rules.top, before.top, after.top, credits, :rest_of_pool)
    }
  }
}
