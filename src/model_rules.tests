// Writes a term as a rules file, and varies how things are spelled and where they stand.
import ./model { Amount, Term, name_of }

pub fn rules_text(term: Term) -> Text {
  var text = "pool {spelled(term.pool)}{route_setting(term.nodes[0].route)}\n{term.block_text(0)}"
  for fund, route in term.fund_routes {
    text += "fund f{fund}{setting("budget", term.budgets.get(fund))}{route_setting(route)} \{\n"
    for i, node in reverse term.nodes {
      weight = node.fund_weights[fund] else continue
      text += "to {name_of(i)}{setting_with_default(i, "weight", weight, 1)}\n"
    }

    text += "}\n"
  }

  text
}

// Only even numbers get commas, so that both spellings are read.
fn spelled(n: Int) -> Text {
  if n % 2 == 0 { n.with_commas() } else { "{n}" }
}

fn setting(key: Str, value: Int?) -> Text { value.map(n => " {key} {spelled(n)}") else "" }

// Every other node leaves out a setting that has its default value.
fn setting_with_default(node: Int, key: Str, value: Int, usual: Int) -> Text {
  if value == usual and node % 2 == 0 { "" } else { setting(key, value) }
}

fn route_setting(route: Int?) -> Text { route.map(fund => " overflow f{fund}") else "" }

fn Amount.spelled(self) -> Text {
  match self {
    :credits(credits) => spelled(credits)
    :percent(percent) => "{percent}%"
  }
}

fn Term.node_text(self, i: Int) -> Text {
  node = @nodes[i]
  line = "{@keyword(i)} n{i}"
    + setting_with_default(i, "weight", node.weight, 1)
    + setting_with_default(i, "floor", node.floor, 0)
    + setting("cap", node.cap)
    + route_setting(node.route)
    + node.tags.map(tag => " tag t{tag}").join("")
    + setting("request", node.request)
  if node.request is none { return "{line} \{\n{@block_text(i)}}\n" }
  if node.minimum is some(amount) { "{line} minimum {amount.spelled()}\n" } else { "{line}\n" }
}

// Minimums and floors for tags go both above and below the projects that they cover.
fn Term.block_text(self, group: Int) -> Text {
  var text = @members(group).map(i => @node_text(i)).join("")
  if @nodes[group].minimum is some(amount) {
    line = "minimum {amount.spelled()} each\n"
    text = if @members(group).size % 2 == 0 { line + text } else { text + line }
  }

  for at, floor in @nodes[group].tag_floors {
    line = "floor {spelled(floor.credits)} for t{floor.tag}\n"
    text = if at % 2 == 0 { line + text } else { text + line }
  }

  text
}
