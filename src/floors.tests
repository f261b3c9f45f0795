import ./generators { term_with_floors }
import ./model { times }
import ./model_rules { rules_text }
import ./parse { parse }

fn paid_by(owner: Str, account: Account) -> Int {
  own = account.receipts.filter(paid => paid.source is :floor(name) and name == owner)
  own.sum(paid => paid.credits) + account.members.sum(member => paid_by(owner, member))
}

// Weight for weight, nobody gets more of the floor than a project beside them that still has room,
// apart from rounding.
fn check_weights(owner: Str, group: Recipient, account: Account) {
  for i, member in group.members {
    check_weights(owner, member, account.members[i])
    if member.kind is not :project(_) or member.weight == 0 { continue }
    if account.members[i].award == capacity(member) { continue }
    mine = paid_by(owner, account.members[i])
    for j, neighbor in group.members {
      theirs = paid_by(owner, account.members[j])
      expect times(theirs - 1, member.weight) < times(mine + 1, neighbor.weight)
    }
  }
}

fn check_floors(recipient: Recipient, account: Account) {
  check_weights(recipient.name, recipient, account)
  for i, member in recipient.members { check_floors(member, account.members[i]) }
}

// This doesn't use the model's awards, which would share a mistake in the steps.
test "each floor's credits follow the weights at every depth" {
  rules = parse(rules_text(term_with_floors(u64(each(0..1000)))))
  var account = Account.new(rules.top), books = Books.new()
  _ = pay_floors(rules.top, edit account, rules.credits, edit books)
  check_floors(rules.top, account)
}
