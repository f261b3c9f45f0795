import ./allocate { allocate }
import ./generators { random_term }
import ./helpers { example, report_on }
import ./model_rules { rules_text }
import ./parse { parse }

test "the pool shares its rest once more before it overflows" {
  expect report_on(example("overflow/pool_shares_again"))
    .contains("15  from the rest of pool > lab > b")
}

test "a faculty shares its rest once more before it overflows" {
  expect report_on(example("overflow/faculty_shares_again"))
    .contains("15  from the rest of science > b")
}

fn has_room(recipient: Recipient, account: Account) -> Bool {
  if recipient.cap == account.award { return false }
  if recipient.kind is :project(request) { return account.award < request }
  for i, member in recipient.members {
    if member.weight > 0 and has_room(member, account.members[i]) { return true }
  }

  false
}

fn all_with_room(recipient: Recipient, account: Account) -> List<Text> {
  var names = List<Text>()
  if has_room(recipient, account) { names.push(recipient.name) }
  for i, member in recipient.members { names.append(all_with_room(member, account.members[i])) }
  names
}

test "nobody sends credits along a route while a project inside them has room" {
  var parsed = parse(rules_text(random_term(u64(each(0..2000)))))

  // Only reserves are left, so that no fund can fill the room afterward.
  for edit fund in parsed.funds { fund.weights = Map() }
  allocation = allocate(parsed)
  with_room = all_with_room(parsed.top, allocation.top)
  for step in allocation.books.history.steps {
    if step is :overflow(sent) { expect not with_room.has(sent.from) }
  }
}
