// The order in which the sources were poured, and which of them had any credits to pour.
import ./account { Account }
import ./allocate { Allocation }
import ./history { Source }
import ./rules { Rules }

pub type Turn = Int

// The floors, the pool's weighted shares and what's shared again ahead of a route are all one turn.
// Each fund has a turn after that, and the rest of the pool has the last.
pub const pool_turn: Turn = 0

pub type Turns { of_fund: Map<Text, Turn>, with_credits: Set<Turn> }

pub fn Turns.new(rules: Rules, allocation: Allocation) -> Turns {
  var turns = Turns { of_fund: Map(), with_credits: Set() }
  for index, fund in rules.funds { turns.of_fund[fund.name] = pool_turn + index + 1 }
  for grant in allocation.books.history.grants {
    if grant.credits > 0 { turns.with_credits.add(turns.of(:fund(grant.fund))) }
  }

  for step in allocation.books.history.steps {
    if step is :overflow(sent) { turns.with_credits.add(turns.of(:fund(sent.fund))) }
  }

  if allocation.rest_of_pool > 0 { turns.with_credits.add(turns.of(:rest_of_pool)) }
  turns
}

fn Turns.of(self, source: Source) -> Turn {
  match source {
    :floor(_) | :pool | :rest_of(_) => pool_turn
    :fund(name) => @of_fund.get(name) else panic("credits only go into the rules' funds")
    :rest_of_pool => pool_turn + @of_fund.size + 1
  }
}

// The source's turn, if it had any credits.
pub fn Turns.chance_from(self, source: Source) -> Turn? {
  turn = @of(source)
  if @with_credits.has(turn) { turn } else { none }
}

// The last turn that paid anything into an account.
pub fn Turns.last_payment(self, account: Account) -> Turn {
  var last = pool_turn
  for receipt in account.receipts { last = max(last, @of(receipt.source)) }
  for member in account.members { last = max(last, @last_payment(member)) }
  last
}
