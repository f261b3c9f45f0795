// Lays out an allocation for the committee to read.
import unicode
import ./account { Account }
import ./allocate { Allocation }
import ./rounds
import ./rules { Recipient, Rules }
import ./shortfalls { Cause, Shortfall }

pub fn report(rules: Rules, allocation: Allocation) -> Text {
  var sections: List<Text> = [section("Awards", awards(rules, allocation))]
  if not allocation.shortfalls.is_empty() {
    sections.push(section("Unmet guarantees", unmet_guarantees(allocation.shortfalls)))
  }

  sections.push(section("Rounds", rounds.describe(allocation.books.history)))
  sections.join("\n")
}

fn section(title: Str, body: Str) -> Text { "{title}\n{"=".repeat(title.size)}\n{body}" }

fn awards(rules: Rules, allocation: Allocation) -> Text {
  var rows: List<List<Text>> = [["recipient", "request", "floor", "cap", "award"]]
  add_member_rows(edit rows, rules.top, allocation.top, "")
  unicode.format_table(rows, [:left, :right, :right, :right, :right])
    + "\n"
    + totals(rules, allocation)
}

fn totals(rules: Rules, allocation: Allocation) -> Text {
  unspent = allocation.books.unspent
  var text = "{allocation.top.award.with_commas()} awarded"
  text += " + {unspent.values().sum().with_commas()} unspent"
  text += " = {rules.credits.with_commas()} in the pool\n"
  for fund in rules.funds {
    if unspent.get(fund.name) is some(credits) and credits > 0 {
      text += "{credits.with_commas()} of the unspent credits stayed in {fund.name}\n"
    }
  }

  text
}

fn add_member_rows(edit rows: List<List<Text>>, group: Recipient, account: Account, indent: Str) {
  for i, member in group.members {
    rows.push([
      "{indent}{member.kind.keyword()} {member.name}",
      member.request().with_commas(),
      if member.floor > 0 { member.floor.with_commas() } else { "-" },
      member.cap.map(cap => cap.with_commas()) else "-",
      account.members[i].award.with_commas(),
    ])
    add_member_rows(edit rows, member, account.members[i], "{indent}  ")
  }
}

fn unmet_guarantees(unmet: [Shortfall]) -> Text {
  var rows: List<List<Text>> = [["recipient", "guarantee", "award", "short by", "because of"]]
  for shortfall in unmet {
    rows.push([
      shortfall.name,
      shortfall.guarantee.with_commas(),
      shortfall.award.with_commas(),
      (shortfall.guarantee - shortfall.award).with_commas(),
      cause_text(shortfall.cause),
    ])
  }

  unicode.format_table(rows, [:left, :right, :right, :right])
}

fn cause_text(cause: Cause) -> Text {
  match cause {
    :cap(owner, credits) => "the cap of {credits.with_commas()} on {owner}"
    :caps_inside => "the caps inside it"
    :small_pool => "too small a pool"
  }
}
