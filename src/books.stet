// The credits that haven't been awarded, and the history of how they moved.
import ./account { Account }
import ./divide { Credits }
import ./history { History, Overflow }

// `unspent` has what's lying in each fund, or in the pool, by name.
pub data Books { unspent: Map<Text, Credits>, history: History }

pub fn Books.new() -> Books { Books { unspent: Map(), history: History.new() } }

pub spec fn Books.total_unspent(self) -> Int { @unspent.values().sum() }

pub spec fn Books.held_by(self, holder: Text) -> Int { @unspent.get(holder) else 0 }

// All of these credits were either awarded or put in a fund, and none were taken from either.
pub spec fn is_accounted_for(
  credits: Int,
  old_account: Account,
  account: Account,
  old_books: Books,
  books: Books,
) -> Bool {
  awarded = account.award - old_account.award
  deposited = books.total_unspent() - old_books.total_unspent()
  awarded >= 0 and deposited >= 0 and awarded + deposited == credits
}

pub fn Books.deposit(edit self, holder: Str, credits: Credits) {
  claim @total_unspent() == (old self).total_unspent() + credits
  claim every name: Text {
    @held_by(name) == (old self).held_by(name) + if name == holder { credits } else { 0 }
  }

  @unspent[holder] = (@unspent.get(holder) else 0) + credits
}

pub fn Books.withdraw_all(edit self, holder: Str) -> Credits {
  claim @total_unspent() == (old self).total_unspent() - result
  claim result == (old self).held_by(holder)
  claim every name: Text {
    @held_by(name) == if name == holder { 0 } else { (old self).held_by(name) }
  }

  @unspent.swap_remove(holder) else 0
}

pub fn Books.overflow(edit self, from: Str, fund: Str, credits: Credits) {
  claim @total_unspent() == (old self).total_unspent() + credits
  claim every name: Text {
    @held_by(name) == (old self).held_by(name) + if name == fund { credits } else { 0 }
  }

  if credits == 0 { return }
  @deposit(fund, credits)
  @history.note_overflow(Overflow { from, fund, credits })
}
