// Moves the sums that the committee voted from the pool into their funds.
import ./books { Books }
import ./divide { Credits }
import ./history { Grant }
import ./rules { Fund }

pub spec fn total_budget(funds: [Fund]) -> Int { funds.sum(fund => fund.budget) }

// The named fund's budget, or as much of it as the earlier funds' budgets leave.
pub spec fn set_aside_for(name: Text, funds: [Fund], offered: Int) -> Int {
  claim result >= 0
  claim result == 0 or any fund in funds { fund.name == name }

  last = funds.last() else return 0
  earlier = funds[..funds.size - 1]
  spare = max(0, offered - total_budget(earlier))
  own = if last.name == name { min(last.budget, spare) } else { 0 }
  set_aside_for(name, earlier, offered) + own
}

// Each fund in turn gets as much of its budget as is left. Returns the unused credits.
pub fn set_aside_budgets(funds: [Fund], offered: Credits, edit books: Books) -> Credits {
  claim result == max(0, offered - total_budget(funds))
  claim books.total_unspent() + result == (old books).total_unspent() + offered
  claim every name: Text {
    books.held_by(name) == (old books).held_by(name) + set_aside_for(name, funds, offered)
  }

  var left = offered
  for k, fund in funds {
    invariant left == max(0, offered - total_budget(funds[..k]))
    invariant every name: Text {
      books.held_by(name) == (old books).held_by(name) + set_aside_for(name, funds[..k], offered)
    }

    if fund.budget == 0 { continue }
    credits = min(fund.budget, left)
    books.deposit(fund.name, credits)
    books.history.note_grant(Grant { fund: fund.name, credits, budget: fund.budget })
    left -= credits
  }

  left
}
