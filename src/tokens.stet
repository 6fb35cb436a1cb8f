// The words of the language: splitting text into tokens, and joining tokens into text.
part proofs/tokens

import big { Integer }
import scan
import system
import ./arithmetic { Constant, Operator }

pub type Token = constant(Constant) | name(Text) | operator(Operator) | symbol(Symbol)

pub table Symbol | spelling: Str {
  lambda         | `\`
  dot            | "."
  open           | "("
  close          | ")"
  define         | "="
  if_word        | "if"
  then_word      | "then"
  else_word      | "else"
}

// `offsets` says where each token starts in `text`, so that an error can point at it.
pub type Tokens { text: Str, pub readonly items: List<Token>, offsets: List<Size> }
  claim has_only_good_names(@items)

const name_bytes = ascii_set_where(c => c is 'a'..='z' | 'A'..='Z' | '0'..='9' | '_' | '\'')

pub spec fn is_name(word: [u8]) -> Bool {
  word.size > 0
    and not word[0].is_digit()
    and (every byte in word { name_bytes.has(byte) })
    and word != "true"
    and word != "True"
    and word != "false"
    and word != "False"
    and word != "if"
    and word != "then"
    and word != "else"
}

// Whether the token reads back when it's printed after `previous`.
pub spec fn can_follow(previous: Token?, token: Token) -> Bool {
  match token {
    :name(name) => is_name(name)
    :constant(:number(number)) =>
      not (number.negative and previous is some(:constant(_) | :name(_) | :symbol(:close)))
    :symbol(:dot) => previous is not some(:constant(:number(_)))
    else => true
  }
}

pub spec fn is_splittable(tokens: [Token]) -> Bool {
  every at in 0..tokens.size { can_follow(tokens.get(at - 1), tokens[at]) }
}

pub spec fn has_only_good_names(tokens: [Token]) -> Bool {
  every token in tokens {
    if token is :name(name) { is_name(name) }
  }
}

pub fn split(text: Str) -> Tokens {
  claim every tokens: List<Token> {
    if is_splittable(tokens) and text == joined(tokens, 0) { succeeds and result.items == tokens }
  }

  var input = scan.new(text)
  var items = List<Token>(), offsets = List<Size>()
  while skip_to_token(edit input) {
    invariant every tokens: List<Token> {
      if is_splittable(tokens) and text == joined(tokens, 0) {
        items.size <= tokens.size
          and items == tokens[..items.size]
          and input.rest == joined(tokens, items.size)
      }
    }

    offsets.push(input.offset())
    follows_operand = items.last() is some(:constant(_) | :name(_) | :symbol(:close))
    prove every tokens: List<Token> {
      if is_splittable(tokens) and text == joined(tokens, 0) {
        items.size < tokens.size
          and starts_with_token(input.rest, tokens[items.size], follows_operand)
          and input.rest[spelling_of(tokens[items.size]).size..] == joined(tokens, items.size + 1)
      }
    } by {
      next_token_comes_first(tokens, items.size)
    }

    items.push(read_token(edit input, follows_operand))
  }

  prove every tokens: List<Token> {
    if is_splittable(tokens) and text == joined(tokens, 0) { items == tokens }
  } by {
    next_token_comes_first(tokens, items.size)
  }

  Tokens { text, items, offsets }
}

// Every reader takes its blanks and comments from here. These are also the bytes that `trim`
// removes. Unicode's other spaces never get this far, as spacing.stet replaces them.
pub const blanks = ascii_set_where(c => c.is_space())

// Skips blanks and comments, and returns whether anything is left.
pub fn skip_to_token(edit input: scan.Scanner) -> Bool {
  claim result == (input.rest.size > 0)
  claim if past_gap(old input.rest) is some(rest) { input.rest == rest }

  input.skip_while(blanks)
  while input.eat("#") {
    invariant if past_gap(old input.rest) is some(rest) { input.rest == rest }

    _ = input.eat_until('\n')
    input.skip_while(blanks)
  }

  not input.is_at_end()
}

// What comes before the first comment, without the blanks at its end.
pub fn before_comment(text: Str) -> Str { text.cut('#').0.trim_end() }

fn read_token(edit input: scan.Scanner, follows_operand: Bool) -> Token {
  claim if succeeds and result is :name(name) { is_name(name) }
  claim every token: Token {
    if starts_with_token(old input.rest, token, follows_operand) {
      succeeds and result == token and input.rest == (old input.rest)[spelling_of(token).size..]
    }
  }

  if is_at_digit(input) { return :constant(:number(read_number(edit input))) }
  word = input.eat_while(name_bytes)
  if not word.is_empty() { return word_token(word) }

  sign = eat_sign(edit input) else fail input.error("this character isn't part of the language")

  // After an operand a minus subtracts, so `n -1` is `n - 1`, and not a call of n.
  if sign == :operator(:subtract) and not follows_operand and is_at_digit(input) {
    return :constant(:number(read_number(edit input).neg()))
  }

  sign
}

fn is_at_digit(input: scan.Scanner) -> Bool { input.peek_byte() is some(byte) and byte.is_digit() }

fn read_number(edit input: scan.Scanner) -> Integer {
  start = input.offset()
  word = input.eat_while(name_bytes)
  if input.peek_byte() == '.' { fail input.error_at(start, "a number has to be whole") }

  Integer.parse_decimal(word, system.no_limit)
    else fail input.error_at(start, "a name can't start with a digit")
}

fn word_token(word: Str) -> Token {
  match word {
    "true" | "True" => :constant(:truth(true))
    "false" | "False" => :constant(:truth(false))
    "if" => :symbol(:if_word)
    "then" => :symbol(:then_word)
    "else" => :symbol(:else_word)
    else => :name(word)
  }
}

// Each sign comes before the shorter ones that it starts with. arrows.stet works out from this list
// which signs only look like arrows, so a new operator needs no change there.
const signs: List<(Text, Token)> = [
  ("->", :symbol(:dot)),
  ("==", :operator(:equal)),
  ("!=", :operator(:unequal)),
  ("/=", :operator(:unequal)),
  ("<=", :operator(:at_most)),
  (">=", :operator(:at_least)),
  ("<", :operator(:less)),
  (">", :operator(:greater)),
  ("+", :operator(:add)),
  ("-", :operator(:subtract)),
  ("*", :operator(:multiply)),
  ("/", :operator(:divide)),
  ("%", :operator(:remainder)),
  (`\`, :symbol(:lambda)),
  ("λ", :symbol(:lambda)),
  (".", :symbol(:dot)),
  ("(", :symbol(:open)),
  (")", :symbol(:close)),
  ("=", :symbol(:define)),
]

// The ways to type each sign whose token passes the test.
pub fn spellings_where(is_wanted: fn(Token) -> Bool) -> List<Text> {
  signs.filter(sign => is_wanted(sign.1)).map(sign => copy sign.0)
}

fn eat_sign(edit input: scan.Scanner) -> Token? {
  for (spelling, token) in signs {
    if input.eat(spelling) { return token }
  }

  none
}

// Whether the token with this index is in the first column.
pub fn Tokens.starts_line(self, index: Size) -> Bool {
  @offsets[index] == 0 or @text[@offsets[index] - 1] == '\n'
}

// Each token as it was typed, so that `λ` isn't `\` and `007` isn't `7`.
pub fn Tokens.words(self) -> List<Text> {
  List.filled_by(@offsets.size, at => {
    up_to_next = @text[@offsets[at]..(@offsets.get(at + 1) else @text.size)]
    copy before_comment(up_to_next)
  })
}

// An error at the token with this index, or at the end of the text if the tokens have run out.
pub fn Tokens.error_at(self, index: Int, message: Str) -> scan.ParseError {
  scan.new(@text).error_at(@offsets.get(index) else @text.trim_end().size, message)
}

pub fn Token.spelling(self) -> Text {
  claim result == spelling_of(self)

  match self {
    :constant(:number(number)) => number.decimal()
    :constant(:truth(truth)) => "{truth}"
    :name(name) => name
    :operator(operator) => operator.symbol
    :symbol(symbol) => symbol.spelling
  }
}

spec fn spelling_of(token: Token) -> [u8] {
  match token {
    :constant(:number(number)) => signed_decimal(number.value())
    :constant(:truth(truth)) => if truth { "true" } else { "false" }
    :name(name) => name
    :operator(operator) => operator.symbol
    :symbol(symbol) => symbol.spelling
  }
}

// The text from the end of the token before the one with this index.
pub spec fn joined(tokens: [Token], at: Int) -> [u8] {
  decreases tokens.size - at

  if not 0 <= at < tokens.size { return [] }
  is_tight =
    at == 0 or tokens[at - 1] is :symbol(:open | :lambda) or tokens[at] is :symbol(:close | :dot)
  gap: [u8] = if is_tight { [] } else { [' '] }
  gap + spelling_of(tokens[at]) + joined(tokens, at + 1)
}

pub fn join(tokens: [Token]) -> Text {
  claim result == joined(tokens, 0)

  var text = ""
  for at, token in tokens {
    // What's written and what's still to come make up the whole text.
    invariant text + joined(tokens, at) == joined(tokens, 0)

    is_tight =
      at == 0 or tokens[at - 1] is :symbol(:open | :lambda) or token is :symbol(:close | :dot)
    if not is_tight { text.push(' ') }
    text.add(token.spelling())
  }

  text
}
