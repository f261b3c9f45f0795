// Ways to look at an allocation that several modules' tests share.
import ./account { Account }
import ./parse { parse }
import ./report { report }
import ./selection { select }

pub fn report_on(file: [u8]) -> Text {
  parsed = parse(file)
  report(parsed, select(parsed))
}

// In the order of the rules, beginning with the account's own.
pub fn all_awards(account: Account) -> List<Int> {
  var awards: List<Int> = [account.award]
  for member in account.members { awards.append(all_awards(member)) }
  awards
}
