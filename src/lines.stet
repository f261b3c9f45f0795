// Splits a rules file into lines of words, and reads the numbers and settings on a line.
import unicode
import ./divide { Credits, max_credits }

pub data Mistake { line: Int, message: Text }

// `words` is never empty. It leaves out a `{` at the end, which sets `opens_block`.
pub data Line { number: Int, words: List<Text>, opens_block: Bool }

// The pairs of words, such as `weight 3`, that end a line.
pub type Settings { line: read Line, pairs: List<(Text, Text)> }

// Returns the lines that have more than a comment.
pub fn split(file: [u8]) -> List<Line> {
  var lines = List<Line>()
  for index, bytes in (file.strip_prefix("\u{feff}") else file).split('\n').list() {
    number = index + 1
    text = bytes.utf8() else fail Mistake { line: number, message: "this line isn't UTF-8" }
    if unicode.trim(text).char_list().any(is_line_break) {
      fail Mistake { line: number, message: "this line has a line break that isn't LF or CR LF" }
    }

    code = without_comment(text, number)
    var words = unicode.words(code.replace("\{", " \{ ").replace("}", " } ")).map(word => copy word)
    if words.is_empty() { continue }

    opens_block = words.size > 1 and words.last() == "\{"
    if opens_block { _ = words.pop() }
    line = Line { number, words, opens_block }
    line.check_words()
    lines.push(line)
  }

  lines
}

// A `#` that touches a word may be meant as part of it, so it mustn't hide the rest of the line.
fn without_comment(text: Str, line: Int) -> Str {
  (code, some(_)) = text.cut('#') else return text
  if code.char_list().last() is some(c) and not c.is_space() {
    fail Mistake {
      line,
      message: "a comment needs a space before its `#`, and a word can't contain one",
    }
  }

  code
}

// An editor may start a new line at any of these, so a comment mustn't run on past one.
fn is_line_break(c: Char) -> Bool {
  c is '\u{b}' | '\u{c}' | '\r' | '\u{85}' | '\u{2028}' | '\u{2029}'
}

fn Line.check_words(self) {
  for word in @words {
    if word == "\{" {
      fail @mistake("`\{` goes at the end of the line that it belongs to")
    }

    if word == "}" and (@words.size > 1 or @opens_block) {
      fail @mistake("`}` goes on a line of its own")
    }

    // Names are printed, so they mustn't be able to steer a terminal.
    if word.char_list().any(c => c.is_unsafe_to_print()) {
      fail @mistake("this line has a control character")
    }
  }
}

// Two words look the same if these are equal. Invisible characters and how an accent was typed
// don't count.
pub fn appearance(word: Str) -> Text {
  var visible = ""
  for c in word.chars {
    if not unicode.is_default_ignorable(c) { visible.push_char(c) }
  }

  unicode.nfc(visible)
}

pub fn Line.mistake(self, take message: Text) -> Mistake { Mistake { line: @number, message } }

pub fn Line.keyword(self) -> Str { @words[0] }

// Returns the word after the keyword. `what` describes it, in case it's missing.
pub fn Line.subject(self, what: Str) -> Str {
  @words.get(1) else fail @mistake("`{@keyword()}` needs {what}")
}

// Reads a whole number, such as 1500 or 1,500.
pub fn Line.read_number(self, word: Str) -> Credits {
  groups = word.split(',').list()
  starts_well = 1 <= groups[0].size <= 3 and not word.starts_with("0")  // 0,500 would be a half.
  is_grouped = groups.size == 1 or (starts_well and groups[1..].all(g => g.size == 3))
  digits = groups.join("")
  if not is_grouped or not digits.bytes.all(byte => byte.is_digit()) {
    fail @mistake("expected a whole number such as 1500 or 1,500, but found `{word}`")
  }

  if digits.to_int() is some(number) and Credits.of(number) is some(credits) { return credits }
  fail @mistake("{word} is above the largest number, {max_credits.with_commas()}")
}

// Reads what follows the keyword and its subject.
pub fn Line.settings(self, allowed: [Str]) -> Settings {
  var pairs = List<(Text, Text)>()
  for at in 2..@words.size by 2 {
    key = @words[at]
    if not allowed.has(key) {
      choices = if allowed.is_empty() { "none" } else { allowed.join(", ") }
      fail @mistake("`{key}` isn't a setting of `{@keyword()}`, which has {choices}")
    }

    value = @words.get(at + 1) else fail @mistake("`{key}` needs a value")
    pairs.push((key, value))
  }

  Settings { line: self, pairs }
}

pub fn Settings.all(self, key: Str) -> List<Text> {
  @pairs.filter(((name, _)) => name == key).map(((_, value)) => value)
}

pub fn Settings.word(self, key: Str) -> Text? {
  var values = @all(key)
  if values.size > 1 { fail @line.mistake("`{key}` is given twice") }
  values.pop()
}

pub fn Settings.number(self, key: Str) -> Credits? { @line.read_number(try @word(key)) }
