// Moves the sums that the committee voted from the pool into their funds.
import ./books { Books }
import ./divide { Credits }
import ./history { Grant }
import ./rules { Fund }

// Each fund in turn gets as much of its budget as is left. Returns the unused credits.
pub fn set_aside_budgets(funds: [Fund], offered: Credits, edit books: Books) -> Credits {
  var left = offered
  for fund in funds {
    if fund.budget == 0 { continue }
    credits = min(fund.budget, left)
    books.deposit(fund.name, credits)
    books.history.note_grant(Grant { fund: fund.name, credits, budget: fund.budget })
    left -= credits
  }

  left
}
