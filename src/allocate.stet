// Works out a term's awards.
import ./account { Account, obeys }
import ./divide { Credits }
import ./floors { pay_floors }
import ./history { History }
import ./pour { pour }
import ./rules { Rules }
import ./shortfalls { Shortfall, shortfalls }

pub data Allocation {
  top: Account,
  unspent: Credits,
  shortfalls: List<Shortfall>,
  history: History,
}

pub fn allocate(rules: Rules) -> Allocation {
  claim result.top.award + result.unspent == rules.credits
  claim obeys(rules.top, result.top)

  var top = Account.new(rules.top), history = History.new()
  after_floors = pay_floors(rules.top, edit top, rules.credits, edit history)
  unspent = pour(rules.top, edit top, after_floors, :pool, edit history)
  Allocation { shortfalls: shortfalls(rules.top, top), top, unspent, history }
}
