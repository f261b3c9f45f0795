import unicode
import ./helpers { awards_on, example }
import ./parse { parse }

// Every character that Unicode says ends a line.
const line_ends = "\n\u{b}\u{c}\r\u{85}\u{2028}\u{2029}"

test "however a line ends, the next is either read or refused, and never lost" {
  var commented = example("spring").lines().map(line => "{line} # a note\n")
  at = each(0..commented.size)
  commented[at] = commented[at].replace("\n", "{each(line_ends.char_list())}")
  read_rules = parse(commented.join("")) catch _ { return }
  expect read_rules == parse(example("spring"))
}

test "wherever a `#` is typed, it either plainly starts a comment or is refused by its line" {
  var lines = example("spring").lines().map(line => copy line)
  at = each(0..lines.size)
  line = copy lines[at]
  column = each(0..=line.size)
  before = line[..column]
  lines[at] = "{before}#{line[column..]}"
  typed = lines.join("\n")
  if before.is_empty() or before.ends_with(" ") or before.contains("#") {
    lines[at] = before
    expect (parse(typed) catch _ { none }) == (parse(lines.join("\n")) catch _ { none })
  } else {
    expect parse(typed) fails Mistake { line: at + 1, .. }
  }
}

test "a `#` starts a comment after just those characters that separate words" {
  for code in 0..=0xffff {
    c = Char.of(u32(code)) else continue
    if line_ends.char_list().has(c) { continue }
    text = "pool 5{c}# overflow nowhere"
    if unicode.words("a{c}b").size == 2 {
      expect parse(text) == parse("pool 5")
    } else {
      expect parse(text) fails Mistake { line: 1, .. }
    }
  }
}

// The example, with accents in a tag and in names.
fn accented() -> Text {
  example("spring")
    .replace("newcomer", "débutant")
    .replace("genome", "génome")
    .replace("common", "común")
}

// Other ways to type a word, none of which a reader could tell from it.
fn twins(word: Str) -> List<Text> {
  var twins: List<Text> = [unicode.nfd(word)]
  for unseen in "\u{a0}\u{ad}\u{200b}\u{200d}\u{202f}\u{2060}\u{3000}\u{fe0f}\u{feff}".char_list() {
    twins.push("{unseen}{word}")
    twins.push("{word}{unseen}")
  }

  twins
}

test "rules that look the same are either refused or give the same awards" {
  var words = accented().replace("\n", " \n ").split(' ').map(word => copy word)
  at = each(0..words.size)
  words[at] = each(twins(words[at]))
  awards = awards_on(words.join(" ")) catch _ { return }
  expect awards == awards_on(accented())
}

test "no name can be declared again in a way that looks the same" {
  name = each(twins(each("pool", "science", "physics", "génome", "común")))
  again = each("project {name} request 1", "group {name} \{\n}", "fund {name}")
  expect parse("{accented()}{again}") fails Mistake { .. }
}

test "a word with commas is a number only if the report would print it so" {
  var word = ""
  for _ in 0..each(1..=7) { word.push(each('0', '7', ',')) }
  if not word.contains(",") { return }
  printed = word.replace(",", "").to_int().map(number => number.with_commas())
  credits = parse("pool {word}").credits catch _ {
    expect printed != word
    return
  }

  expect credits.with_commas() == word
}
