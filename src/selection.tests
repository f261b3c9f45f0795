import ./generators { term_with_minimums }
import ./helpers { all_awards }
import ./model_rules { rules_text }
import ./parse { parse }

// Every award below the pool's, and then those left out, earliest first.
fn selected(text: Str) -> Text {
  selection = select(parse(text))
  awards = all_awards(selection.allocation.top)[1..].map(award => "{award}").join(" ")
  "{awards}, without [{selection.left_out.keys().join(" ")}]"
}

test "one project is left out at a time, and the last in a tie" {
  text = `
    pool 100
    minimum 45 each
    project a request 60
    project b request 60
    project c request 60
    project d request 60
    `
  expect selected(text) == "50 50 0 0, without [d c]"
}

test "a project comes back once the one that crowded it is left out" {
  text = `
    pool 100
    project a request 80 minimum 60
    project b request 200 minimum 150 weight 9
    `
  expect selected(text) == "80 0, without [b]"
}

test "the latest to be left out has the first chance to come back" {
  text = `
    pool 100
    project a request 80 minimum 70
    project b request 80 minimum 60
    project c request 200 minimum 150 weight 8
    `
  expect selected(text) == "0 80 0, without [a c]"
}

test "a pass goes on to the earlier ones after a project comes back, and doesn't start again" {
  text = `
    pool 6
    project a request 9 minimum 9
    project b request 5 minimum 4 weight 8
    project c request 6 minimum 2 weight 4
    project d request 9 minimum 7
    project e request 6 minimum 2 weight 8
    `
  expect selected(text) == "0 0 2 0 4, without [b d]"
}

test "the passes repeat until nobody comes back, even one who would get 0" {
  text = `
    pool 4
    project a request 8 weight 9
    project b request 5 minimum 2 weight 4
    project c request 4 minimum 3 weight 2
    project d request 2 minimum 2 weight 7
    `
  expect selected(text) == "2 0 0 2, without [b]"
}

test "a project that's left out has no room for a fund, and its route still carries its share" {
  text = `
    pool 90
    project a request 99 minimum 80 overflow common
    project b request 99
    project c request 99
    fund common {
      to a
      to c
    }
    `
  expect selected(text) == "0 30 60, without [a]"
}

test "a project whose cap is below its minimum gets nothing, unless a floor needs it" {
  expect selected("pool 99\nproject a request 60 minimum 45 cap 44") == "0, without [a]"
  expect selected("pool 99\nproject a request 60 minimum 45 cap 44 floor 1") == "44, without []"
}

test "leaving a project out doesn't hide or shrink a guarantee that a cap defeats" {
  text = """
    pool 500
    group lab floor 100 cap 50 \{
      project a request {each(50, 60)}
      project b request 60 minimum 60
    }
    """
  expect selected(text) == "50 50 0, without [b]"
  [unmet] = select(parse(text)).allocation.shortfalls else panic("one guarantee is unmet")
  expect unmet.guarantee == 100 and unmet.award == 50 and unmet.cause == :cap("lab", 50)
}

test "the unmet guarantees, their awards and their causes are the same without minimums" {
  parsed = parse(rules_text(term_with_minimums(u64(each(0..2000)))))
  expect select(parsed).allocation.shortfalls == allocate(parsed).shortfalls
}
