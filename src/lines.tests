import ./parse { parse }

const spring: [u8] = embed "../examples/spring.rules"

// Every character that Unicode says ends a line.
const line_ends = "\n\u{b}\u{c}\r\u{85}\u{2028}\u{2029}"

test "however a line ends, the next is either read or refused, and never lost" {
  var commented = spring.utf8_lossy().lines().map(line => "{line} # a note\n")
  at = each(0..commented.size)
  commented[at] = commented[at].replace("\n", "{each(line_ends.char_list())}")
  read_rules = parse(commented.join("")) catch _ { return }
  expect read_rules == parse(spring)
}
