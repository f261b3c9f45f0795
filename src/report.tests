import ./parse

// Returns the body of one section of the report. To keep cases short, `;` ends a line of the rules.
fn section_of(title: Str, text: Str) -> Text {
  parsed = parse.parse(text.replace(";", "\n"))
  whole = report(parsed, allocate.allocate(parsed))
  (_, some(rest)) = whole.cut_text(section(title, "")) else return "no such section"
  (before_rule, some(_)) = rest.cut_text("\n=") else return rest.trim_end()
  before_rule.cut_last('\n').0.trim_end()
}

test "the awards are laid out as the rules nest" {
  expect section_of(
    "Awards",
    `pool 5,000; faculty f cap 1,500 {; project a request 900; project b request 900; }; project c request 7`,
  ) == """
    recipient    request    cap  award
    faculty f      1,800  1,500  1,500
      project a      900      -    750
      project b      900      -    750
    project c          7      -      7

    1,507 awarded + 3,493 unspent = 5,000 in the pool
    """
}
