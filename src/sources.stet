// Traces each project's award, and each fund's credits, back to where they came from.
import unicode
import ./account { Account }
import ./allocate { Allocation }
import ./history { History, Source }
import ./rules { Fund, Recipient, Rules }

pub fn describe(rules: Rules, allocation: Allocation) -> Text {
  funds = Map.of(rules.funds, fund => (fund.name, fund))
  var text = "", path = List<Text>()
  add_projects(edit text, rules.top, allocation.top, edit path, funds)
  add_funds(edit text, rules.funds, allocation.books.history)
  if text.is_empty() { "There are no projects.\n" } else { text }
}

// `path` names the pool and the groups that the recipient is in, from the top down.
fn add_projects(
  edit text: Text,
  recipient: Recipient,
  account: Account,
  edit path: List<Text>,
  funds: Map<Text, Fund>,
) {
  path.push(recipient.name)
  if recipient.kind is :project(_) {
    text += "project {recipient.name} gets {account.award.with_commas()}\n"
    text += list(
      account.receipts.map(receipt => (receipt.credits, origin(receipt.source, path, funds)))
    )
  }

  for i, member in recipient.members {
    add_projects(edit text, member, account.members[i], edit path, funds)
  }

  _ = path.pop()
}

// `path` ends with the project.
fn origin(source: Source, path: [Text], funds: Map<Text, Fund>) -> Text {
  match source {
    :floor(owner) => {
      at = path.find(owner) else panic("a floor is only poured into its owner")
      if at + 1 == path.size { "its own floor" } else { "the floor of {path_text(path[at..])}" }
    }
    :pool => path_text(path)
    :rest_of(sender) => {
      at = path.find(sender) else panic("a sender only pours its rest into itself")
      "the rest of {path_text(path[at..])}"
    }
    :rest_of_pool => "the rest of {path_text(path)}"
    :fund(name) => {
      fund = funds.get(name) else panic("only the rules' funds are poured")
      at = path.find_where(step => fund.weights.has(step))
        else panic("a fund is only poured into its recipients")
      "{name} > {path_text(path[at..])}"
    }
  }
}

fn path_text(path: [Text]) -> Text { path.join(" > ") }

fn add_funds(edit text: Text, funds: [Fund], history: History) {
  var inflows = Map<Text, List<(Int, Text)>>()
  for grant in history.grants {
    if grant.credits > 0 { inflows[grant.fund] = [(grant.credits, "its budget")] }
  }

  for step in history.steps {
    if step is :overflow(sent) {
      inflows.get_or_insert(sent.fund, []).push((sent.credits, "the overflow of {sent.from}"))
    }
  }

  for fund in funds {
    parts = inflows.swap_remove(fund.name) else []
    text += "fund {fund.name} collects {parts.sum(part => part.0).with_commas()}\n{list(parts)}"
  }
}

fn list(parts: [(Int, Text)]) -> Text {
  rows: List<List<Text>> =
    parts.map(((credits, from)) => ["  {credits.with_commas()}", "from {from}"])
  unicode.format_table(rows, [:right])
}
