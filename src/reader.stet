// A position in a file's tokens, for the parser.
import ./rules { Number, Place }
import ./numbers
import ./tokens { Kind, Mistake, Token }
import ./well_formed { has_exact_point }

pub type Reader { tokens: List<Token>, at: Size = 0 }

pub fn Reader.new(text: Str) -> Reader { Reader { tokens: tokens.split(text) } }

pub spec fn Reader.tokens_left(self) -> Int { max(@tokens.size - @at, 0) }

pub fn Reader.peek(self) -> read Token { @tokens[@at] }

pub fn Reader.place(self) -> Place { @peek().place }

pub fn Reader.is_at_end(self) -> Bool { @peek().kind is :end }

// Whether this word or symbol comes next. Quoted text never counts as one.
pub fn Reader.sees(self, spelling: Str) -> Bool {
  @peek().kind is :word | :symbol and @peek().text == spelling
}

// Whether these two words come next.
pub fn Reader.sees_words(self, first: Str, second: Str) -> Bool {
  @sees(first) and @tokens[@at + 1].kind is :word and @tokens[@at + 1].text == second
}

// Consumes this word or symbol if it comes next, and returns whether it did.
pub fn Reader.eat(edit self, spelling: Str) -> Bool {
  if not @sees(spelling) { return false }
  @at += 1
  true
}

pub fn Reader.demand(edit self, spelling: Str) {
  if not @eat(spelling) { fail @expected("`{spelling}`") }
}

// Consumes a token of this kind. `wanted` describes it, in case it's missing.
pub fn Reader.token(edit self, kind: Kind, wanted: Str) -> Token {
  require kind is not :end

  if @peek().kind != kind { fail @expected(wanted) }
  @at += 1
  @tokens[@at - 1]
}

pub fn Reader.number(edit self, is_whole: Bool) -> Number {
  claim if succeeds { has_exact_point(result, is_whole) }

  token = @token(:number, "a number")
  numbers.read(token.text, is_whole) catch problem {
    fail token.mistake("{token.description()} {problem.message}")
  }
}

pub fn Reader.expected(self, wanted: Str) -> Mistake {
  @peek().mistake("expected {wanted}, but found {@peek().description()}")
}
