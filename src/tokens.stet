// The words of the language: splitting text into tokens, and joining tokens into text.
import big { Integer }
import scan
import system
import ./arithmetic { Constant, Operator }

pub type Token = constant(Constant) | name(Text) | operator(Operator) | symbol(Symbol)

pub table Symbol | spelling: Str {
  lambda         | `\`
  dot            | "."
  open           | "("
  close          | ")"
  define         | "="
  if_word        | "if"
  then_word      | "then"
  else_word      | "else"
}

// `offsets` says where each token starts in `text`, so that an error can point at it.
pub type Tokens { text: Str, pub readonly items: List<Token>, offsets: List<Size> }

const name_bytes = ascii_set_where(c => c is 'a'..='z' | 'A'..='Z' | '0'..='9' | '_' | '\'')

pub fn split(text: Str) -> Tokens {
  var input = scan.new(text, scan.Comments { line: "#" })
  var items = List<Token>(), offsets = List<Size>()
  while input.skip_to_token() is not none {
    offsets.push(input.offset())
    follows_operand = items.last() is some(:constant(_) | :name(_) | :symbol(:close))
    items.push(read_token(edit input, follows_operand))
  }

  Tokens { text, items, offsets }
}

fn read_token(edit input: scan.Scanner, follows_operand: Bool) -> Token {
  if is_at_digit(input) { return :constant(:number(read_number(edit input))) }
  word = input.eat_while(name_bytes)
  if not word.is_empty() { return word_token(word) }

  sign = eat_sign(edit input) else fail input.error("this character isn't part of the language")

  // After an operand a minus subtracts, so `n -1` is `n - 1`, and not a call of n.
  if sign == :operator(:subtract) and not follows_operand and is_at_digit(input) {
    return :constant(:number(read_number(edit input).neg()))
  }

  sign
}

fn is_at_digit(input: scan.Scanner) -> Bool { input.peek_byte() is some(byte) and byte.is_digit() }

fn read_number(edit input: scan.Scanner) -> Integer {
  start = input.offset()
  word = input.eat_while(name_bytes)
  if input.peek_byte() == '.' { fail input.error_at(start, "a number has to be whole") }

  Integer.parse_decimal(word, system.no_limit)
    else fail input.error_at(start, "a name can't start with a digit")
}

fn word_token(word: Str) -> Token {
  match word {
    "true" | "True" => :constant(:truth(true))
    "false" | "False" => :constant(:truth(false))
    "if" => :symbol(:if_word)
    "then" => :symbol(:then_word)
    "else" => :symbol(:else_word)
    else => :name(word)
  }
}

// Each sign comes before the shorter ones that it starts with.
const signs: List<(Text, Token)> = [
  ("->", :symbol(:dot)),
  ("==", :operator(:equal)),
  ("!=", :operator(:unequal)),
  ("/=", :operator(:unequal)),
  ("<=", :operator(:at_most)),
  (">=", :operator(:at_least)),
  ("<", :operator(:less)),
  (">", :operator(:greater)),
  ("+", :operator(:add)),
  ("-", :operator(:subtract)),
  ("*", :operator(:multiply)),
  ("/", :operator(:divide)),
  ("%", :operator(:remainder)),
  (`\`, :symbol(:lambda)),
  ("λ", :symbol(:lambda)),
  (".", :symbol(:dot)),
  ("(", :symbol(:open)),
  (")", :symbol(:close)),
  ("=", :symbol(:define)),
]

fn eat_sign(edit input: scan.Scanner) -> Token? {
  for (spelling, token) in signs {
    if input.eat(spelling) { return token }
  }

  none
}

// Whether the token with this index is in the first column.
pub fn Tokens.starts_line(self, index: Size) -> Bool {
  @offsets[index] == 0 or @text[@offsets[index] - 1] == '\n'
}

// An error at the token with this index, or at the end of the text if the tokens have run out.
pub fn Tokens.error_at(self, index: Int, message: Str) -> scan.ParseError {
  scan.new(@text).error_at(@offsets.get(index) else @text.trim_end().size, message)
}

pub fn Token.spelling(self) -> Text {
  match self {
    :constant(:number(number)) => number.decimal()
    :constant(:truth(truth)) => "{truth}"
    :name(name) => name
    :operator(operator) => operator.symbol
    :symbol(symbol) => symbol.spelling
  }
}

pub fn join(tokens: [Token]) -> Text {
  var text = ""
  for at, token in tokens {
    is_tight =
      at == 0 or tokens[at - 1] is :symbol(:open | :lambda) or token is :symbol(:close | :dot)
    if not is_tight { text.push(' ') }
    text.add(token.spelling())
  }

  text
}
