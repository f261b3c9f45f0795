// Works out a term's awards.
import ./account { Account, obeys }
import ./books { Books }
import ./floors { pay_floors }
import ./funds { empty_fund }
import ./guarantees {
  any_solution_costs_least, guarantees_fit, least, meets_guarantees, unmet_guarantees,
}
import ./pour { pour, room }
import ./rules { Recipient, Rules }
import ./shortfalls { Shortfall, shortfalls }
import ./divide { Credits }

pub data Allocation { top: Account, books: Books, shortfalls: List<Shortfall> }

pub fn allocate(rules: Rules) -> Allocation {
  claim terminates
  claim result.top.award + result.books.total_unspent() == rules.credits
  claim obeys(rules.top, result.top)

  // If there's any way at all to meet every guarantee, they're all met.
  claim every other: Account {
    if obeys(rules.top, other)
        and other.award <= rules.credits
        and meets_guarantees(rules.top, other) {
      meets_guarantees(rules.top, result.top)
    }
  }

  claim result.shortfalls.is_empty() == meets_guarantees(rules.top, result.top)
  claim result.shortfalls.map(shortfall => shortfall.name)
    == unmet_guarantees(rules.top, result.top)

  prove every other: Account {
    if obeys(rules.top, other) and meets_guarantees(rules.top, other) {
      guarantees_fit(rules.top) and least(rules.top) <= other.award
    }
  } by {
    if obeys(rules.top, other) and meets_guarantees(rules.top, other) {
      any_solution_costs_least(rules.top, other)
    }
  }

  var top = Account.new(rules.top), books = Books.new()
  after_floors = pay_floors(rules.top, edit top, rules.credits, edit books)
  after_weights = pour(rules.top, edit top, after_floors, :pool, edit books)
  for fund in rules.funds { empty_fund(fund, rules.top, edit top, edit books) }
  unwanted = pour_rest_of_pool(rules.top, edit top, after_weights, edit books)
  books.deposit(rules.top.name, unwanted)

  Allocation { shortfalls: shortfalls(rules.top, top), top, books }
}

// Overflow from inside a capped group uses up its cap while the pool is poured, so the group can
// turn credits away and still end up with room. It's offered them again if nobody else took them.
fn pour_rest_of_pool(
  top: Recipient,
  edit account: Account,
  credits: Credits,
  edit books: Books,
) -> Credits {
  proved require obeys(top, account)

  if room(top, account, :rest_of_pool) == 0 { return credits }
  pour(top, edit account, credits, :rest_of_pool, edit books)
}
