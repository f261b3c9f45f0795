// The examples, and ways to look at an allocation, that several modules' tests share.
import ./account { Account }
import ./allocate { allocate }
import ./parse { parse }
import ./report { report }
import ./selection { select }

// Each NAME.rules has its whole report beside it in NAME.txt, and main.tests compares the two.
// Other tests expect only the lines that they're about.
pub const example_files = embed "../examples/"

pub fn example_file(path: Str) -> Text {
  file = example_files.first_where(file => file.0 == path) else panic("there's no examples/{path}")
  file.1.utf8_lossy()
}

pub fn example(name: Str) -> Text { example_file("{name}.rules") }

pub fn report_on(file: [u8]) -> Text {
  parsed = parse(file)
  report(parsed, select(parsed))
}

// Returns the body of one section of the report on these rules.
pub fn section_of(title: Str, text: Str) -> Text {
  whole = report_on(text)
  (_, some(rest)) =
    whole.cut_text("{title}\n{"=".repeat(title.size)}\n") else return "no such section"
  (before_rule, some(_)) = rest.cut_text("\n=") else return rest.trim_end()
  before_rule.cut_last('\n').0.trim_end()
}

// In the order of the rules, beginning with the account's own.
pub fn all_awards(account: Account) -> List<Int> {
  var awards: List<Int> = [account.award]
  for member in account.members { awards.append(all_awards(member)) }
  awards
}

// Every award from one pouring, in which nobody is left out.
pub fn awards_on(text: Str) -> List<Int> { all_awards(allocate(parse(text)).top) }
