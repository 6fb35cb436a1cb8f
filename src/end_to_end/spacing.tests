// What nobody can see in any command's input: line ends, byte order marks and Unicode's spaces.
import random
import server/scenarios { run_command, write_file }
import ../main { all_right, checked, half_right, marked, printed, refused, week_3, with_tool }
import ../samples { course }

table LineEnd | text: Str {
  lf          | "\n"
  cr_lf       | "\r\n"
  cr          | "\r"
}

test "a wrong step is found in a file whose lines end with CR alone" with scenarios {
  with_tool(() => {
    expect run_command("check -o value -", input: "1 + 1\r3\r").stdout.starts_with("Line 2 is")
  })
}

fn ended_with(ends: [LineEnd], lines: [Str]) -> Text {
  List.filled_by(lines.size, at => lines[at] + ends[at].text).join("")
}

test "how a file's lines end makes no difference" (ends: [LineEnd; 4]) with scenarios {
  definitions = ["# two", "one = 1", "next n =  # of n", "  n + one"]
  with_tool(() => {
    for (last, exit_code) in [("-> 1 + one", 3), ("2", 1), ("1 + ?", 2)] {
      work = ["# mine", "next one  # start", "next 1", last]
      write_file("defs", ended_with(ends, definitions))
      found = checked(:value, ended_with(ends, work))
      expect found.exit_code == exit_code

      write_file("defs", ended_with([LineEnd.lf; 4], definitions))
      expect found == checked(:value, ended_with([LineEnd.lf; 4], work))
    }
  })
}

test "line ends, a byte order mark and split definitions change no marks" with scenarios {
  with_tool(() => {
    work = half_right.replace("\n", each(LineEnd.all).text)
    write_file("a.txt", half_right)
    expected = marked("a.txt")
    write_file("a.txt", "\u{feff}{work}")
    write_file("sheet.txt", "\u{feff}" + week_3.replace("\n", each(LineEnd.all).text))
    write_file("defs", course.lines()[..1].join("\n"))
    write_file("more.txt", course.lines()[1..].join("\n"))
    expect marked("a.txt -d more.txt") == expected
  })
}

test "Unicode's spaces, and a byte order mark that starts a line, cost no points" with scenarios {
  with_tool(() => {
    write_file(
      "sheet.txt",
      "[1] name\u{a0}4: square 3\n\u{a0}\n\u{feff}[2] value 6: 1\u{2009}+\u{2009}2\n",
    )
    write_file(
      "a.txt",
      "[1] square\u{a0}3 =\u{202f}3 * 3 = 9\u{a0}\n\u{3000}\n\u{a0}[2] 1 + 2 = 3\n",
    )
    write_file("b.txt", "[1] square 3 = 3 * 3 = 9\r\n\u{feff}[2] 1 + 2 = 3\r\n")
    marks = "10/10\n  [1] 4/4 right\n  [2] 6/6 right"
    expect marked("a.txt b.txt") == printed(0, ["a.txt: {marks}", "b.txt: {marks}"])
  })
}

test "Unicode's spaces are read in definitions and in an expression to step" with scenarios {
  with_tool(() => {
    write_file("defs", "first a b = a\n\u{feff}square x =\n\u{a0}\u{a0}x * x\n")
    expect run_command("step -d defs 'square\u{a0}3'") == printed(0, [
      "   square 3",
      "#  ^^^^^^^^ use the definition of square",
      "-> 3 * 3",
      "#  ^^^^^ calculate",
      "-> 9",
      "# After 2 steps by value: finished.",
    ])
  })
}

test "Unicode's spaces take one column, and a byte order mark takes none" with scenarios {
  with_tool(() => {
    expect checked(:value, "1 + 2\n\u{feff}=\u{a0}3\u{3000}$\n")
      == refused("work.txt:2:5: this character isn't part of the language")
  })
}

const space_separators = " \u{a0}\u{1680}\u{2000}\u{2001}\u{2002}\u{2003}\u{2004}\u{2005}\u{2006}"
  + "\u{2007}\u{2008}\u{2009}\u{200a}\u{202f}\u{205f}\u{3000}"

fn with_drawn_spaces(edit rng: random.Rng, text: Str) -> Text {
  spaces = space_separators.char_list()
  var drawn = ""
  for char in text.chars {
    drawn.push_char(if char == ' ' { spaces[rng.below(spaces.size)] } else { char })
  }

  drawn
}

// The text looks the same, but has drawn spaces, line ends and byte order marks.
fn disguised(edit rng: random.Rng, text: Str) -> Text {
  end = LineEnd.all[rng.below(3)].text
  text.lines()
    .map(line => "\u{feff}".repeat(rng.below(3)) + with_drawn_spaces(edit rng, line))
    .join(end)
}

test "no command's answer depends on spaces or marks that nobody can see" (seed: u64)
    with scenarios {
  var rng = random.new(seed)
  work = " (\\x -> x) pair  # start\n \n = pair = \n 1 + 1"
  files: List<(Text, Text)> = [
    ("defs", "{course}\npair =\n  1 + 1"),
    ("sheet", week_3),
    ("right", all_right),
    ("half", half_right),
    ("faulty", "{work} = 2 ?"),
  ]
  with_tool(() => {
    for (command, operand, exit_code) in [
      ("step", " square (1 + 2) ", 0),
      ("compare", "-1 + pair", 0),
      ("compare", "1 + ?", 2),
      ("check -o name", "-", 3),
      ("check -o name", "faulty", 2),
      ("step -d faulty", "1", 2),
      ("mark sheet right", "half", 0),
      ("mark faulty", "right", 2),
    ] {
      for (name, text) in files { write_file("{name}", text) }
      plain = run_command("-d defs {command} '{operand}'", input: work)
      expect plain.exit_code == exit_code

      for (name, text) in files { write_file("{name}", disguised(edit rng, text)) }
      respaced = with_drawn_spaces(edit rng, operand)
      expect run_command("-d defs {command} '{respaced}'", input: disguised(edit rng, work))
        == plain
    }
  })
}

test "any other character that nobody can see is still refused" with scenarios {
  with_tool(() => {
    other = each("\u{feff}", "\u{85}", "\u{180e}", "\u{200b}", "\u{2028}")
    expect checked(:value, "1 + 2\n= {other}3")
      == refused("work.txt:2:3: this character isn't part of the language")
  })
}
