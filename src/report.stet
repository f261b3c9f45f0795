// Lays out an allocation for the committee to read.
import unicode
import ./account { Account }
import ./allocate { Allocation }
import ./deficits { Deficit }
import ./limits { Limit, limits }
import ./rounds
import ./rules { Recipient, Rules, pool_name }
import ./selection { Selection }
import ./shortfalls { Cause, Shortfall }
import ./sources

pub fn report(rules: Rules, selection: Selection) -> Text {
  allocation = selection.allocation
  var sections: List<Text> = [section("Awards", awards(rules, selection))]
  if not allocation.shortfalls.is_empty() {
    sections.push(section("Unmet guarantees", unmet_guarantees(allocation.shortfalls)))
  }

  if not (selection.left_out.is_empty() and selection.kept.is_empty()) {
    sections.push(section("Minimums", minimums(rules, selection)))
  }

  sections.push(section("Rounds", rounds.describe(allocation.books.history)))
  sections.push(section("Sources", sources.describe(rules, allocation)))
  sections.join("\n")
}

fn section(title: Str, body: Str) -> Text { "{title}\n{"=".repeat(title.size)}\n{body}" }

const minimum_column = 2

fn awards(rules: Rules, selection: Selection) -> Text {
  allocation = selection.allocation
  var rows: List<List<Text>> = [["recipient", "request", "floor", "cap", "award", "held back by"]]
  var alignments: List<unicode.Align> = [:left, :right, :right, :right, :right]
  shows_minimums = has_minimums(rules.top)
  if shows_minimums {
    rows[0].insert(minimum_column, "minimum")
    alignments.insert(minimum_column, :right)
  }

  limit_of = limits(rules, selection)
  add_member_rows(edit rows, rules.top, allocation.top, limit_of, shows_minimums, "")
  unicode.format_table(rows, alignments) + "\n" + totals(rules, allocation)
}

fn has_minimums(recipient: Recipient) -> Bool {
  recipient.minimum > 0 or recipient.members.any(member => has_minimums(member))
}

fn totals(rules: Rules, allocation: Allocation) -> Text {
  unspent = allocation.books.unspent
  var text = "{allocation.top.award.with_commas()} awarded"
  text += " + {unspent.values().sum().with_commas()} unspent"
  text += " = {rules.credits.with_commas()} in the pool\n"
  for fund in rules.funds {
    if unspent.get(fund.name) is some(credits) and credits > 0 {
      text += "{credits.with_commas()} of the unspent credits stayed in {fund.name}\n"
    }
  }

  text
}

fn add_member_rows(
  edit rows: List<List<Text>>,
  group: Recipient,
  account: Account,
  limit_of: Map<Text, Limit>,
  shows_minimums: Bool,
  indent: Str,
) {
  for i, member in group.members {
    var row: List<Text> = [
      "{indent}{member.kind.keyword()} {member.name}",
      member.request().with_commas(),
      dash_for_zero(member.floor),
      member.cap.map(cap => cap.with_commas()) else "-",
      account.members[i].award.with_commas(),
    ]
    if shows_minimums { row.insert(minimum_column, dash_for_zero(member.minimum)) }
    if member.kind is :project(_) {
      row.push(limit_of.get(member.name).map(limit_text) else "nothing")
    }

    rows.push(row)
    add_member_rows(edit rows, member, account.members[i], limit_of, shows_minimums, "{indent}  ")
  }
}

fn dash_for_zero(credits: Int) -> Text {
  if credits > 0 { credits.with_commas() } else { "-" }
}

fn limit_text(limit: Limit) -> Text {
  match limit {
    :minimum(credits) => "its minimum of {credits.with_commas()}"
    :cap(owner, credits) => cap_text(owner, credits)
    :cap_with_overflow(owner, credits) => "{cap_text(owner, credits)}, part of which overflowed"
    :no_weight(owner) => "the weight of 0 on {owner}"
    :small_pool(funds) => share_text([pool_name] + funds)
    :empty_funds(names) | :share_of(names) => share_text(names)
  }
}

fn share_text(names: [Text]) -> Text { "its share of {names.join(" and ")}" }

fn cap_text(owner: Str, credits: Int) -> Text { "the cap of {credits.with_commas()} on {owner}" }

fn unmet_guarantees(unmet: [Shortfall]) -> Text {
  var rows: List<List<Text>> = [["recipient", "guarantee", "award", "short by", "because of"]]
  for shortfall in unmet {
    rows.push([
      shortfall.name,
      shortfall.guarantee.with_commas(),
      shortfall.award.with_commas(),
      (shortfall.guarantee - shortfall.award).with_commas(),
      cause_text(shortfall.cause),
    ])
  }

  unicode.format_table(rows, [:left, :right, :right, :right])
}

fn cause_text(cause: Cause) -> Text {
  match cause {
    :cap(owner, credits) => cap_text(owner, credits)
    :caps_inside => "the caps inside it"
    :small_pool => "too small a pool"
  }
}

fn minimums(rules: Rules, selection: Selection) -> Text {
  kept = Map.of(selection.kept, deficit => (deficit.name, deficit))
  minimum_lines(rules.top, selection.left_out, kept)
}

fn minimum_lines(
  recipient: Recipient,
  left_out: Map<Text, Deficit>,
  kept: Map<Text, Deficit>,
) -> Text {
  name = recipient.name
  if left_out.get(name) is some(obstacle) {
    return "{name} is left out: with it, {obstacle.name} would get {deficit_text(obstacle)}\n"
  }

  if kept.get(name) is some(deficit) {
    owner = deficit.needed_by else panic("a project is only kept if a floor needs it")
    floor = if owner == name { "its own floor" } else { "the floor of {owner}" }
    return "{name} is kept for {floor}, and gets {deficit_text(deficit)}\n"
  }

  recipient.members.map(member => minimum_lines(member, left_out, kept)).join("")
}

fn deficit_text(deficit: Deficit) -> Text {
  "{deficit.award.with_commas()} of its minimum of {deficit.minimum.with_commas()}"
}
