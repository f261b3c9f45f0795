// Works out a term's awards.
import ./account { Account, obeys }
import ./books { Books }
import ./floors { pay_floors }
import ./funds { empty_fund }
import ./pour { pour }
import ./rules { Rules }
import ./shortfalls { Shortfall, shortfalls }

pub data Allocation { top: Account, books: Books, shortfalls: List<Shortfall> }

pub fn allocate(rules: Rules) -> Allocation {
  claim result.top.award + result.books.total_unspent() == rules.credits
  claim obeys(rules.top, result.top)

  var top = Account.new(rules.top), books = Books.new()
  after_floors = pay_floors(rules.top, edit top, rules.credits, edit books)
  after_weights = pour(rules.top, edit top, after_floors, :pool, edit books)
  books.deposit(rules.top.name, after_weights)
  for fund in rules.funds { empty_fund(fund, rules.top, edit top, edit books) }
  Allocation { shortfalls: shortfalls(rules.top, top), top, books }
}
