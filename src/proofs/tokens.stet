// How `split` finds each token in turn, in the text that `join` made.
part of tokens

// What follows the one space that `join` may put before a token. It's none if there's more to skip.
spec fn past_gap(text: [u8]) -> List<u8>? {
  rest = if text.first() == ' ' { text[1..] } else { text }
  if rest.first() is some(byte) and (blanks.has(byte) or byte == '#') { none } else { rest }
}

proof fn next_token_comes_first(tokens: [Token], at: Int) {
  require at >= 0
  claim if is_splittable(tokens) {
    past_gap(joined(tokens, at)) is some(rest)
      and if at < tokens.size {
        rest.size > 0
          and starts_with_token(
            rest,
            tokens[at],
            tokens.get(at - 1) is some(:constant(_) | :name(_) | :symbol(:close)),
          )
          and rest[spelling_of(tokens[at]).size..] == joined(tokens, at + 1)
      } else {
        rest.size == 0
      }
  }

  if is_splittable(tokens) and at < tokens.size { prove can_follow(tokens.get(at - 1), tokens[at]) }
}

// The token comes first, and nothing after it runs into it.
spec fn starts_with_token(text: [u8], token: Token, follows_operand: Bool) -> Bool {
  spelling = spelling_of(token)
  next = text.get(spelling.size)
  spelling.size <= text.size and text[..spelling.size] == spelling and match token {
    :symbol(:open | :lambda) => true
    :constant(:number(number)) =>
      next is none | some(' ' | ')') and not (number.negative and follows_operand)
    :name(name) => next is none | some(' ' | ')' | '.') and is_name(name)
    else => next is none | some(' ' | ')' | '.')
  }
}
