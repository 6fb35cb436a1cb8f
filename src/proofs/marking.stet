// The lemmas that marking.stet needs.
part of marking

// How many of the first `count` lines come before any wrong one.
spec fn right_lines(lines: [Line], count: Int, method: Method, definitions: Definitions) -> Int {
  claim if 1 <= count <= lines.size {
    1 <= result <= count
      and (result == count or is_first_wrong(lines, result, method, definitions))
      and every at in 1..result { follows(lines[at - 1], lines[at], method, definitions) }
  }

  if not 2 <= count <= lines.size { return 1 }
  right = right_lines(lines, count - 1, method, definitions)
  goes_on = right == count - 1 and follows(lines[count - 2], lines[count - 1], method, definitions)
  if goes_on { count } else { right }
}

proof fn share_grows(exercise: Exercise, fewer: Int, more: Int) {
  require 0 <= fewer <= more
  claim share_for(exercise, fewer) <= share_for(exercise, more)
}
