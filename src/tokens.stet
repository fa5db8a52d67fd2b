// Splits a rule file into words, numbers, quoted texts and symbols.
import unicode
import ./rules { Place }

// What's wrong with a malformed file, and where.
pub data Mistake { place: Place, message: Text }

pub type Kind = word | number | quoted | symbol | end

// The `text` of a quoted token leaves out the quotes.
pub data Token { kind: Kind, text: Text, place: Place }

// Names the token in an error message.
pub fn Token.description(self) -> Text {
  match @kind {
    :word | :number | :symbol => "`{@text}`"
    :quoted => "\"{@text}\""
    :end => "the end of the file"
  }
}

pub fn Token.mistake(self, message: Str) -> Mistake { Mistake { place: @place, message } }

// Returns a file's text, without the byte-order mark that some editors add.
pub fn decode(file: [u8]) -> Text {
  bytes = file.strip_prefix("\u{feff}") else file
  if bytes.utf8() is some(text) { return text }

  var at = 0, line = 1, column = 1
  while bytes.decode_char(at) is some((char, size)) {
    at += size
    if char == '\n' {
      line += 1
      column = 1
    } else {
      column += 1
    }
  }

  fail Mistake {
    place: Place { line, column },
    message: "this isn't UTF-8; save the file as UTF-8",
  }
}

// The last token is always `:end`, and its place is just after the one before it.
pub fn split(text: Str) -> List<Token> {
  var tokens = List<Token>(), end = Place { line: 1, column: 1 }

  // Counts the open parentheses, from the one that starts a counted group's list.
  var list_depth = 0
  for index, line in text.lines() {
    chars = line.char_list()
    refuse_control_chars(chars, index + 1)

    var at = 0
    while at < chars.size and chars[at] != '#' {
      if chars[at].is_space() {
        at += 1
        continue
      }

      if chars[at] == '(' and (list_depth > 0 or tokens.last()?.text == "of") { list_depth += 1 }
      if chars[at] == ')' and list_depth > 0 { list_depth -= 1 }

      place = Place { line: index + 1, column: at + 1 }
      (token, size) = first_token(chars[at..], place, is_in_list: list_depth > 0)
      tokens.push(token)
      at += size
      end = Place { line: index + 1, column: at + 1 }
    }
  }

  tokens.push(Token { kind: :end, text: "", place: end })
  tokens
}

// This covers comments too. An editor may show one of these as a line break, and what looked like
// the next condition would then be lost in the comment.
fn refuse_control_chars(chars: [Char], line: Int) {
  if chars.find_where(char => char != '\t' and char.is_unsafe_to_print()) is some(at) {
    fail unexpected(chars[at], Place { line, column: at + 1 })
  }
}

// Returns the token that `chars` start with, and how many of them it takes up.
fn first_token(chars: [Char], place: Place, is_in_list: Bool) -> (Token, Int) {
  if chars[0] == '"' { return quoted_token(chars, place) }

  (kind, size) = match chars {
    ['<' | '>' | '!', '=', ..] => (Kind.symbol, 2)
    ['<' | '>' | '=' | '(' | ')' | '{' | '}' | ',' | ':', ..] => (Kind.symbol, 1)
    ['0'..='9' | '-', ..] => (Kind.number, number_size(chars, is_in_list))
    [first, ..] if unicode.is_letter(first) => (Kind.word, run_size(chars, is_word_char))
    else => fail unexpected(chars[0], place)
  }

  (Token { kind, text: text_of(chars[..size]), place }, size)
}

// A number takes in whatever touches it, so that `3.5.1` or `40k` is refused as a whole. But in a
// counted group's list, a comma ends it unless a digit follows.
fn number_size(chars: [Char], is_in_list: Bool) -> Int {
  for at in 1..chars.size {
    continues = match chars[at..] {
      [',', '0'..='9', ..] => true
      [',', ..] => not is_in_list
      else => is_word_char(chars[at]) or chars[at] == '.'
    }

    if not continues { return at }
  }

  chars.size
}

fn quoted_token(chars: [Char], place: Place) -> (Token, Int) {
  size = chars[1..].find('"')
    else fail Mistake { place, message: "this quote isn't closed on its line" }
  text = unicode.words(text_of(chars[1..size + 1])).join(" ")
  if appearance(text).is_empty() {
    fail Mistake { place, message: "there's nothing between these quotes" }
  }

  (Token { kind: :quoted, text, place }, size + 2)
}

// Returns what a reader sees of a quoted text, for comparing it with another. It isn't for
// printing, since some languages and emoji need the invisible characters that it leaves out.
pub fn appearance(text: Str) -> Text {
  visible = text.char_list().filter(char => not unicode.is_default_ignorable(char))
  unicode.nfc(unicode.words(text_of(visible.map(as_typed))).join(" "))
}

// Undoes what a word processor does to an apostrophe or a hyphen.
fn as_typed(char: Char) -> Char {
  match char {
    '‘' | '’' => '\''
    '\u{2010}'..='\u{2015}' => '-'
    else => char
  }
}

fn is_word_char(char: Char) -> Bool { unicode.is_letter(char) or char is '0'..='9' | '_' }

// Counts the first character, and those after it that `continues` accepts.
fn run_size(chars: [Char], continues: fn(Char) -> Bool) -> Int {
  1 + (chars[1..].find_where(char => not continues(char)) else (chars.size - 1))
}

fn text_of(chars: [Char]) -> Text {
  var text = ""
  for char in chars { text.push_char(char) }
  text
}

fn unexpected(char: Char, place: Place) -> Mistake {
  message = match char {
    '“' | '”' | '‘' | '’' | '\'' => "unexpected `{char}`; put text in straight double quotes (\")"
    '&' | '|' | '!' => "unexpected `{char}`; use the words `and`, `or` and `not`"
    '.' => "unexpected `.`; a number starts with a digit, as in 0.5"
    _ if unicode.is_printable(char) => "unexpected `{char}`"
    else => "unexpected invisible character U+{Int(char).hex(4).upper_ascii()}"
  }

  Mistake { place, message }
}
