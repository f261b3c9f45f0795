// Works out a term's awards.
part proofs/allocate

import ./account { Account, has_no_receipts, obeys }
import ./books { Books }
import ./budgets { set_aside_budgets, set_aside_for, total_budget }
import ./divide { Credits, fair_share, max_credits }
import ./earmarks { emptying_leaks_nothing, no_route_leaves, paid_or_held, pour_is_traced }
import ./floors {
  are_floors_paid, floors_keep_to_paths, gains_keep_floor_shares, has_floor_shares, pay_floors,
}
import ./flow { allowance, is_rest_poured, true_bids, true_room }
import ./fund_flow { Payout, is_emptied, is_paid_out }
import ./funds { empty_fund }
import ./guarantees {
  any_solution_costs_least, guarantees_fit, least, meets_guarantees, unmet_guarantees,
}
import ./history { Source }
import ./pool_flow { is_pool_poured, overflow_into, overflow_of_members }
import ./pour { pour, room }
import ./provenance {
  blank_keeps_to_paths, fund_keeps_to_paths, keeps_to_its_paths, pool_keeps_to_paths,
  pour_keeps_to_paths, receipts_are_possible,
}
import ./reach {
  fund_reaches_room, gains_add_up, gains_keep_guarantees, gains_make_no_room, is_dead_end,
  is_fund_from, no_true_room_is_no_room, only_gains, reaches_room, routes_lead_to,
  routes_run_downhill, unchanged_only_gains,
}
import ./rules { Fund, Recipient, Rules }
import ./shortfalls { Shortfall, shortfalls }

pub data Allocation {
  top: Account,
  books: Books,
  rest_of_pool: Credits,  // what was still in the pool after the funds, and was offered again
  shortfalls: List<Shortfall>,
}

spec data Stage { top: Account, books: Books }

// `funded[k]` is how things stand once the pool and the first k funds have been poured.
spec data Stages { start: Account, floored: Account, funded: List<Stage> }

// The README's four steps, each of which starts from where the one before it ended.
spec fn follows_the_steps(rules: Rules, stages: Stages, end: Stage) -> Bool {
  if stages.funded.size != rules.funds.size + 1 { return false }
  top = rules.top
  poured = stages.funded[0]
  funded = stages.funded[rules.funds.size]
  after_floors = rules.credits - stages.floored.award
  after_budgets = max(0, after_floors - total_budget(rules.funds))
  after_weights = max(0, after_budgets - true_room(top, stages.floored, :pool))
  obeys(top, stages.start)
    and stages.start.award == 0
    and has_no_receipts(stages.start)
    and are_floors_paid(top, stages.start, stages.floored, rules.credits)
    and is_pool_poured(top, stages.floored, poured.top, after_budgets)
    and (every fund: Text {
      poured.books.held_by(fund)
        == set_aside_for(fund, rules.funds, after_floors)
          + overflow_into(fund, top, stages.floored, after_budgets)
    })
    and are_funds_emptied(rules, stages.funded)
    and is_rest_poured(top, funded.top, end.top, after_weights, :rest_of_pool)
    and every holder: Text {
      unwanted = after_weights - (end.top.award - funded.top.award)
      end.books.held_by(holder)
        == funded.books.held_by(holder) + if holder == top.name { unwanted } else { 0 }
    }
}

spec fn are_funds_emptied(rules: Rules, funded: [Stage]) -> Bool {
  funded.size <= rules.funds.size + 1 and every k in 0..funded.size - 1 {
    before = funded[k]
    after = funded[k + 1]
    is_emptied(rules.funds[k], rules.top, before.top, after.top, before.books, after.books)
  }
}

// Take any funds that no route leads out of. All that the floors leave for their budgets either has
// been paid by one of them or is still in one.
spec fn keeps_earmarks(rules: Rules, top: Account, books: Books) -> Bool {
  spare = max(0, rules.credits - least(rules.top))
  every names: List<Text> {
    if no_route_leaves(names, rules.funds) {
      paid_or_held(names, rules.top, top, books)
        >= names.sum(name => set_aside_for(name, rules.funds, spare))
    }
  }
}

pub fn allocate(rules: Rules) -> Allocation {
  claim terminates
  claim result.top.award + result.books.total_unspent() == rules.credits
  claim obeys(rules.top, result.top)
  claim any stages: Stages {
    follows_the_steps(rules, stages, Stage { top: result.top, books: result.books })
  }

  claim receipts_are_possible(rules, result.top)
  claim has_floor_shares(rules.top, result.top, rules.credits)

  // No credit that's set aside for a fund reaches a project except through it or along its route.
  claim keeps_earmarks(rules, result.top, result.books)

  // No credit is left unspent while a project that it could reach has room for it.
  claim if routes_run_downhill(rules) {
    every holder, credits in result.books.unspent {
      credits == 0 or is_dead_end(holder, rules, result.top)
    }
  }

  // If there's any way at all to meet every guarantee, they're all met.
  claim every other: Account {
    if obeys(rules.top, other)
        and other.award <= rules.credits
        and meets_guarantees(rules.top, other) {
      meets_guarantees(rules.top, result.top)
    }
  }

  claim result.shortfalls.is_empty() == meets_guarantees(rules.top, result.top)
  claim result.shortfalls.map(shortfall => shortfall.name)
    == unmet_guarantees(rules.top, result.top)

  prove every other: Account {
    if obeys(rules.top, other) and meets_guarantees(rules.top, other) {
      guarantees_fit(rules.top) and least(rules.top) <= other.award
    }
  } by {
    if obeys(rules.top, other) and meets_guarantees(rules.top, other) {
      any_solution_costs_least(rules.top, other)
    }
  }

  var top = Account.new(rules.top), books = Books.new()
  spec start = top
  after_floors = pay_floors(rules.top, edit top, rules.credits, edit books)
  spec floored = top

  // The floors have been paid already, so that a budget can't cost anyone a guarantee.
  after_budgets = set_aside_budgets(rules.funds, after_floors, edit books)
  after_weights = pour(rules.top, edit top, after_budgets, :pool, edit books)
  spec var funded: List<Stage> = [Stage { top, books }]
  spec poured = funded[0]
  proof held_budgets_keep_earmarks(rules, poured, after_floors)
  prove every holder: Text {
    if routes_run_downhill(rules) and not is_fund_from(rules.funds, 0, holder) {
      books.held_by(holder) == 0
    }
  } by {
    let_in = min(after_budgets, allowance(rules.top, floored))
    overflow_only_goes_to_funds(
      rules.funds, holder, rules.top, floored, let_in, rules.top.members.size,
    )
  }

  for k, fund in rules.funds {
    invariant if routes_run_downhill(rules) and top.award < max_credits {
      only_later_funds_wait(rules, top, books, k)
    }

    invariant funded.size == k + 1
      and identical(funded[0], poured)
      and identical(funded[k], Stage { top, books })
    invariant are_funds_emptied(rules, funded)
    invariant only_gains(rules.top, floored, top)
    invariant keeps_earmarks(rules, top, books)

    empty_fund(fund, rules.top, edit top, edit books)
    proof dead_ends_stay_so(rules, funded[k].top, top)
    proof gains_add_up(rules.top, floored, funded[k].top, top)
    proof fund_keeps_earmarks(rules, k, funded[k], Stage { top, books })
    spec funded += [Stage { top, books }]
  }

  unwanted = pour_rest_of_pool(rules.top, edit top, after_weights, edit books)
  books.deposit(rules.top.name, unwanted)
  proof dead_ends_stay_so(rules, funded[rules.funds.size].top, top)
  proof rest_keeps_earmarks(rules, funded[rules.funds.size], Stage { top, books }, after_weights)
  proof steps_give_possible_receipts(rules, Stages { start, floored, funded }, Stage { top, books })

  // Nothing that the floors paid has been taken back.
  proof gains_add_up(rules.top, floored, funded[rules.funds.size].top, top)
  proof gains_keep_floor_shares(rules.top, floored, top, rules.credits)
  prove if meets_guarantees(rules.top, floored) { meets_guarantees(rules.top, top) } by {
    gains_keep_guarantees(rules.top, floored, top)
  }

  Allocation { shortfalls: shortfalls(rules.top, top), top, books, rest_of_pool: after_weights }
}

// Overflow from inside a capped group uses up its cap while the pool is poured, so the group can
// turn credits away and still end up with room. It's offered them again if nobody else took them.
fn pour_rest_of_pool(
  top: Recipient,
  edit account: Account,
  credits: Credits,
  edit books: Books,
) -> Credits {
  proved require obeys(top, account)
  claim only_gains(top, old account, account)
  claim result == 0 or account.award == max_credits or not reaches_room(top, account)

  proof unchanged_only_gains(top, account)
  proof no_true_room_is_no_room(top, account, :rest_of_pool)
  if room(top, account, :rest_of_pool) == 0 { return credits }
  pour(top, edit account, credits, :rest_of_pool, edit books)
}
