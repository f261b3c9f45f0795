// Lays out an allocation for the committee to read.
import unicode
import ./account { Account }
import ./allocate { Allocation }
import ./limits { Limit, limits }
import ./rounds
import ./rules { Recipient, Rules }
import ./shortfalls { Cause, Shortfall }
import ./sources

pub fn report(rules: Rules, allocation: Allocation) -> Text {
  var sections: List<Text> = [section("Awards", awards(rules, allocation))]
  if not allocation.shortfalls.is_empty() {
    sections.push(section("Unmet guarantees", unmet_guarantees(allocation.shortfalls)))
  }

  sections.push(section("Rounds", rounds.describe(allocation.books.history)))
  sections.push(section("Sources", sources.describe(rules, allocation)))
  sections.join("\n")
}

fn section(title: Str, body: Str) -> Text { "{title}\n{"=".repeat(title.size)}\n{body}" }

fn awards(rules: Rules, allocation: Allocation) -> Text {
  var rows: List<List<Text>> = [["recipient", "request", "floor", "cap", "award", "held back by"]]
  add_member_rows(edit rows, rules.top, allocation.top, limits(rules, allocation), "")
  unicode.format_table(rows, [:left, :right, :right, :right, :right])
    + "\n"
    + totals(rules, allocation)
}

fn totals(rules: Rules, allocation: Allocation) -> Text {
  unspent = allocation.books.unspent
  var text = "{allocation.top.award.with_commas()} awarded"
  text += " + {unspent.values().sum().with_commas()} unspent"
  text += " = {rules.credits.with_commas()} in the pool\n"
  for fund in rules.funds {
    if unspent.get(fund.name) is some(credits) and credits > 0 {
      text += "{credits.with_commas()} of the unspent credits stayed in {fund.name}\n"
    }
  }

  text
}

fn add_member_rows(
  edit rows: List<List<Text>>,
  group: Recipient,
  account: Account,
  limit_of: Map<Text, Limit>,
  indent: Str,
) {
  for i, member in group.members {
    var row: List<Text> = [
      "{indent}{member.kind.keyword()} {member.name}",
      member.request().with_commas(),
      if member.floor > 0 { member.floor.with_commas() } else { "-" },
      member.cap.map(cap => cap.with_commas()) else "-",
      account.members[i].award.with_commas(),
    ]
    if member.kind is :project(_) {
      row.push(limit_of.get(member.name).map(limit_text) else "nothing")
    }

    rows.push(row)
    add_member_rows(edit rows, member, account.members[i], limit_of, "{indent}  ")
  }
}

fn limit_text(limit: Limit) -> Text {
  match limit {
    :cap(owner, credits) => cap_text(owner, credits)
    :cap_with_overflow(owner, credits) => "{cap_text(owner, credits)}, part of which overflowed"
    :no_weight(owner) => "the weight of 0 on {owner}"
    :share_of(names) => "its share of {names.join(" and ")}"
  }
}

fn cap_text(owner: Str, credits: Int) -> Text { "the cap of {credits.with_commas()} on {owner}" }

fn unmet_guarantees(unmet: [Shortfall]) -> Text {
  var rows: List<List<Text>> = [["recipient", "guarantee", "award", "short by", "because of"]]
  for shortfall in unmet {
    rows.push([
      shortfall.name,
      shortfall.guarantee.with_commas(),
      shortfall.award.with_commas(),
      (shortfall.guarantee - shortfall.award).with_commas(),
      cause_text(shortfall.cause),
    ])
  }

  unicode.format_table(rows, [:left, :right, :right, :right])
}

fn cause_text(cause: Cause) -> Text {
  match cause {
    :cap(owner, credits) => cap_text(owner, credits)
    :caps_inside => "the caps inside it"
    :small_pool => "too small a pool"
  }
}
