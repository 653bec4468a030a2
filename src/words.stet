// Splits a line of a net into words, and reads them one at a time.
import unicode

// A mistake in a net or an intake. Lines are counted from 1.
pub data InputError { line: Int, message: Text }

// These are words of their own, even with no space around them.
const symbols = ascii_set(",+=<>")

// A line with a character that it mustn't have has a `flaw`, and may lack its later words. That
// isn't reported until the parser reaches the line, so that it doesn't hide an earlier mistake.
pub type Line { pub readonly number: Int, words: List<Text>, at: Size = 0, flaw: Text? = none }

// Any other character may be in a word, so that names can be written in Sinhala or Tamil.
pub fn Line.new(number: Int, text: Str) -> Line {
  var flaw: Text? = none

  // An editor would show two lines, and a comment on the first would hide the second.
  if unicode.trim(text).chars.any(is_line_break) {
    flaw = "the line has a line break in it that isn't LF or CR LF"
  }

  chars = unicode.nfc(text).char_list()
  var words = List<Text>(), ends_word = true
  for char in chars[..comment_start(chars)] {
    if char.is_space() {
      ends_word = true
      continue
    }

    if objection_to(char) is some(objection) {
      if not ends_word { _ = words.pop() }
      return Line { number, words, flaw: flaw else objection }
    }

    is_symbol = u8.of(Int(char)) is some(byte) and symbols.has(byte)
    if ends_word or is_symbol { words.push("") }
    words[words.size - 1].push_char(char)
    ends_word = is_symbol
  }

  Line { number, words, flaw }
}

// Returns the size of the line if it has no comment.
fn comment_start(chars: [Char]) -> Size {
  // No word is cut short: the line is never parted straight after one of a word's characters.
  claim result <= chars.size and if 0 < result < chars.size { chars[result - 1].is_space() }

  // Only a comment is left out, and any `#` that's kept comes straight after part of a word.
  claim if result < chars.size { chars[result] == '#' }
  claim every at in 0..result {
    if chars[at] == '#' { at > 0 and not chars[at - 1].is_space() }
  }

  for at, char in chars {
    if char == '#' and (at == 0 or chars[at - 1].is_space()) { return at }
  }

  chars.size
}

// Says why a character can't be part of a word, if it can't.
fn objection_to(char: Char) -> Text? {
  if char == '#' {
    return "a name can't have a `#` in it, and a comment needs a space before it"
  }

  if char.is_unsafe_to_print() { return "the line has a control character in it" }
  none
}

fn is_line_break(char: Char) -> Bool { char is '\n'..='\r' | '\u{85}' | '\u{2028}' | '\u{2029}' }

pub fn Line.error(self, message: Str) -> InputError { InputError { line: @number, message } }

// Returns an error that says what should have come next, and what did.
pub fn Line.expected(self, what: Str) -> InputError {
  word = @peek() else return @error("expected {what}, but the line ends")
  @error("expected {what}, but found `{word}`")
}

pub fn Line.is_blank(self) -> Bool { @words.is_empty() and @flaw is none }

pub fn Line.expect_no_flaw(self) {
  if @flaw is some(message) { fail @error(message) }
}

pub fn Line.peek(self) -> Str? { try @words.get(@at) }

pub fn Line.has_ahead(self, word: Str) -> Bool { @words[@at..].has(word) }

fn Line.is_at_end(self) -> Bool { @at == @words.size }

// Consumes the words of `phrase` if they all come next.
pub fn Line.eat(edit self, phrase: Str) -> Bool {
  var end = @at
  for word in phrase.words() {
    if @words.get(end) != word { return false }
    end += 1
  }

  @at = end
  true
}

pub fn Line.expect_words(edit self, phrase: Str) {
  if not @eat(phrase) { fail @expected("`{phrase}`") }
}

pub fn Line.expect_end(self) {
  if not @is_at_end() { fail @expected("the end of the line") }
}

// Consumes the next word if `parse` can read it.
pub fn Line.value<T: Owned>(edit self, what: Str, parse: fn(Str) -> T?) -> T {
  word = @peek() else fail @expected(what)
  value = parse(word) else fail @expected(what)
  @at += 1
  value
}

// A name can't begin with a digit, so that it's never mistaken for an amount.
pub fn Line.name(edit self, what: Str) -> Text {
  @value(what, word => if word[0].is_digit() or symbols.has(word[0]) { none } else { copy word })
}

// Consumes an amount, which may be several words, as "300 kg" and "1h 30m" are.
pub fn Line.amount<T: Owned>(edit self, what: Str, parse: fn(Str) -> T?) -> T {
  var end = @at
  while @words.get(end) is some(word) and (word[0].is_digit() or word == "kg" or word == "%") {
    end += 1
  }

  if end == @at { fail @expected(what) }
  text = @words[@at..end].join(" ")
  value = parse(text) else fail @error("expected {what}, but found `{text}`")
  @at = end
  value
}
