// How `mark` treats the sheet and the students' files, and their names in its report and its CSV.
import system
import server/scenarios { CommandResult, run_command, start_command, write_file }
import ../main { all_right, half_right, marked, printed, refused, with_tool }

test "a faulty sheet is refused, and nothing is marked" with scenarios {
  with_tool(() => {
    write_file(
      "sheet.txt",
      """
        [1] name 4: square 3
        # This one neither ends nor comes back.
        [2] value 4: up 0
        """,
    )
    write_file("a.txt", "[1] 3 * 3\n9\n")
    expect marked(each("a.txt", "--csv a.txt"))
      == refused("sheet.txt:3:14: this exercise is longer than 1,000 steps")
  })
}

test "a file that can't be read is named and left out, and changes no other's marks"
    with scenarios {
  with_tool(() => {
    write_file("a.txt", half_right)
    write_file("b.txt", all_right)
    write_file("binary", [255])
    (a, b) = (marked("a.txt").stdout, marked("b.txt").stdout)
    expect marked("gone b.txt a.txt binary b.txt") == CommandResult {
      exit_code: 2,
      stdout: b + a + b,
      stderr: "stepper: gone: no such file or folder\nstepper: binary: the text isn't UTF-8\n",
    }
  })
}

test "mark needs a sheet and a student's file" with scenarios {
  with_tool(() => {
    expect run_command("mark gone sheet.txt") == refused("gone: no such file or folder")
    expect marked("").exit_code == 2
  })
}

test "--csv prints a row of points for each file that can be read" with scenarios {
  with_tool(() => {
    write_file("in/a.txt", all_right)
    write_file("b, late.txt", half_right)
    write_file("c.txt", "")
    rows = printed(2, ["file,1a,2,total", "in/a.txt,4,6,10", `"b, late.txt",2,3,5`, "c.txt,0,0,0"])
    expect run_command("mark -d defs --csv sheet.txt in/a.txt gone.txt 'b, late.txt' c.txt")
      == CommandResult { ..rows, stderr: "stepper: gone.txt: no such file or folder\n" }
  })
}

test "--csv quotes a name with a double quote or a line end" with scenarios {
  with_tool(() => {
    (name, cell) =
      each((`a "b"`, `"a ""b"""`), ("a\nb", "\"a\nb\""), ("a\rb", "\"a\rb\""), (" é; b", " é; b"))
    write_file("{name}", all_right)
    expect marked("--csv '{name}'") == printed(0, ["file,1a,2,total", "{cell},4,6,10"])
  })
}

fn marked_in_bytes(options: Str, name: [u8]) -> List<u8> {
  argument = system.decode_file_name(name)
  write_file("{argument}", all_right)
  process = start_command("mark {options} -d defs sheet.txt '{argument}'")
  expect process.wait_for_exit(1m) == 0
  process.stdout_bytes()
}

// The last is the UTF-8 of U+10FEE9, which stands for the byte E9 inside the program.
const odd_bytes: List<List<u8>> = [[0xe9], [0xff, 0xc3], [0xc3, 0xa9], [0xf4, 0x8f, 0xbb, 0xa9]]

test "mark gives a file's name in its own bytes, even if they aren't UTF-8" with scenarios {
  with_tool(() => {
    name = concat(["Jos", each(odd_bytes), ".txt"])
    expect marked_in_bytes("", name)
      == concat([name, ": 10/10\n  [1a] 4/4 right\n  [2] 6/6 right\n"])
    expect marked_in_bytes("--csv", name) == concat(["file,1a,2,total\n", name, ",4,6,10\n"])
    expect marked_in_bytes("--csv", concat([name, `,"`]))
      == concat(["file,1a,2,total\n\"", name, `,"""`, ",4,6,10\n"])
  })
}
