// The files of definitions that `-d` gives to every command.
import server/scenarios { run_command, write_file }
import ../main { printed, refused, with_tool }

test "every file of definitions is read" with scenarios {
  with_tool(() => {
    write_file("sheet", "cube x = x * square x")
    expect run_command("step {each("-d sheet -d defs", "-d defs -d sheet")} 'cube 2'")
      == printed(0, [
        "   cube 2",
        "#  ^^^^^^ use the definition of cube",
        "-> 2 * square 2",
        "#      ^^^^^^^^ use the definition of square",
        "-> 2 * (2 * 2)",
        "#       ^^^^^ calculate",
        "-> 2 * 4",
        "#  ^^^^^ calculate",
        "-> 8",
        "# After 4 steps by value: finished.",
      ])
    expect run_command("-d defs step -d sheet 'cube 2'").stdout.contains("-> 8\n")
  })
}

test "a name that another file defines is refused" with scenarios {
  with_tool(() => {
    write_file("sheet", "three = 3\nsquare y = y + y\n")
    expect run_command("compare -d defs -d sheet 'square 2'")
      == refused("sheet:2:1: `square` is already defined")
    expect run_command("step -d defs -d defs 1") == refused("defs:1:1: `square` is already defined")
  })
}

test "a definition ends with its file" with scenarios {
  with_tool(() => {
    write_file("whole", "one = 1\n")
    write_file("rest", "  + 1\n")
    expect run_command("step -d whole -d rest one")
      == refused("rest:1:3: expected a definition, such as `square x = x * x`")

    write_file("half", "one =\n")
    write_file("body", "  1\n")
    expect run_command("step -d half -d body one")
      == refused("half:1:5: expected an expression after this")
  })
}

type Shelf = Int where 0 <= it < 3

// Each uses the next, so the expression `cube one` needs them all.
const chain: List<Text> = [
  "cube x =  # of x\n  x * square x",
  "square x = times x x 0",
  "times a b c = a * b * one + c  # the last line has no end",
  "one = 1",
]

// Writes the files s0, s1 and s2, with each definition in the one that it's shelved in.
fn write_shelves(shelved: [(Shelf, Text)]) {
  for shelf in 0..3 {
    write_file("s{shelf}", shelved.filter(each => each.0 == shelf).map(each => each.1).join("\n"))
  }
}

test "splitting definitions among files changes no answer" (shelves: [Shelf; 4]) with scenarios {
  with_tool(() => {
    write_file("all", chain.join("\n"))
    write_shelves(List.filled_by(4, at => (shelves[at], chain[at])))
    write_file("work", run_command("step -d all -o name 'cube one'").stdout)
    for command in ["step 'cube one'", "compare 'cube one'", "check -o name work"] {
      found = run_command("{command} -d s0 -d s1 -d s2")
      expect found.exit_code == 0 and not found.stdout.contains("Not defined")
      expect found == run_command("{command} -d all")
    }
  })
}

test "a name that's defined twice is refused at the second, wherever the two are" with scenarios {
  first = each(0..3)
  second = each(first..3)
  with_tool(() => {
    write_shelves([(first, "twin = 1"), (second, "other = 2"), (second, "twin x = x")])
    expect run_command("step -d s0 -d s1 -d s2 1")
      == refused("s{second}:{if first == second { 3 } else { 2 }}:1: `twin` is already defined")
  })
}

test "a parameter that's repeated is refused" with scenarios {
  with_tool(() => {
    write_file("defs", "one = 1\npick x y x = y\n")
    expect run_command("step -d defs 1") == refused("defs:2:10: `x` is already a parameter")
  })
}
