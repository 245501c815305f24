// These tests run the real main on a simulated machine.
import tasks
import server/scenarios { CommandResult, run_command, start_command, write_file }
import ./command { with_tool }

const sydney: [u8] = embed "../samples/sydney.txt"
const victoria: [u8] = embed "../samples/victoria.txt"

const sydney_report = """
  sydney.txt, line 3: Sydney wave heights, 3 January 2021
  Heights are in m, on a linear scale.

  Time   From   To     Bondi             Manly
  06:00  05:45  06:15  1.75 to 2.25      1.25 to 1.75
  09:00  08:45  09:15  2.25 to 2.75      0.75 to 1.25
  12:00  11:45  12:15  1.75 to 2.25      missing (hidden or absent)
  15:00  14:45  15:15  missing (absent)  missing (absent)
  18:00  17:45  18:15  0.25 to 0.75      1.25 to 1.75

  Definitely bigger:
  09:00  Bondi over Manly
  18:00  Manly over Bondi

  """

const bad_labels = "9 | *\n  |\n8 |\n  |\n2 |\n  |\n1 +-+---+\n    0   6\n* = Bondi\n"

fn with_sydney(scene: fn()) {
  with_tool(() => {
    write_file("sydney.txt", sydney)
    scene()
  })
}

test "a plot's ranges are written, and the times when a beach was bigger" with scenarios {
  with_sydney(() => {
    expect run_command("sydney.txt") == CommandResult { stdout: sydney_report }
    expect run_command("sydney.txt sydney.txt").stdout == "{sydney_report}\n{sydney_report}"
    expect run_command("", input: sydney).stdout
      == sydney_report.replace("sydney.txt", "standard input")
  })
}

test "a boxed plot may have its ticks and its legend inside, and marks on its axis" with scenarios {
  with_tool(() => {
    result = run_command("--csv ranges", input: victoria)
    expect result.exit_code == 0 and result.stderr == ""
    expect result.stdout.count(",Bells Beach,1.125,1.375,,seen") == 2
    expect result.stdout.lines().count(line => line.ends_with(",seen")) == 22
  })
}

test "either list may be written as CSV" with scenarios {
  place = `sydney.txt,3,"Sydney wave heights, 3 January 2021"`
  with_sydney(() => {
    expect run_command("--csv ranges sydney.txt").stdout == """
      file,line,title,time,from,to,beach,low,high,unit,status
      {place},06:00,05:45,06:15,Bondi,1.75,2.25,m,seen
      {place},06:00,05:45,06:15,Manly,1.25,1.75,m,seen
      {place},09:00,08:45,09:15,Bondi,2.25,2.75,m,seen
      {place},09:00,08:45,09:15,Manly,0.75,1.25,m,seen
      {place},12:00,11:45,12:15,Bondi,1.75,2.25,m,seen
      {place},12:00,11:45,12:15,Manly,,,m,hidden or absent
      {place},15:00,14:45,15:15,Bondi,,,m,absent
      {place},15:00,14:45,15:15,Manly,,,m,absent
      {place},18:00,17:45,18:15,Bondi,0.25,0.75,m,seen
      {place},18:00,17:45,18:15,Manly,1.25,1.75,m,seen

      """
    expect run_command("--csv bigger sydney.txt").stdout == """
      file,line,title,time,from,to,bigger,bigger_low,bigger_high,smaller,smaller_low,smaller_high,unit
      {place},09:00,08:45,09:15,Bondi,2.25,2.75,Manly,0.75,1.25,m
      {place},18:00,17:45,18:15,Manly,1.25,1.75,Bondi,0.25,0.75,m

      """
  })
}

test "a title can't run as a formula, and a negative number stays a number" with scenarios {
  with_tool(() => {
    input = "=SUM(A1)\n\n1 |\n  |\n0 +-*---+\n    0   6\n* = Bondi"
    expect run_command("--csv ranges", input: input).stdout.lines()[1]
      == `"standard input","3","'=SUM(A1)","0","-0.75","0.75","Bondi","-0.25","0.25","","seen"`
  })
}

test "a dash in a name needs no quotes, and doesn't let a title run as a formula" with scenarios {
  with_tool(() => {
    plot = "\n\n2 | *\n  |\n1 +-+---+\n    1   5\n* = Era - North"
    expect run_command("--csv ranges", input: "Surf{plot}").stdout.lines()[1]
      == "standard input,3,Surf,1,0.5,1.5,Era - North,1.75,2.25,,seen"
    expect run_command("--csv ranges", input: "=SUM(A1){plot}").stdout.contains(`,"'=SUM(A1)",`)
  })
}

test "being cautious widens the ranges, and calls fewer beaches bigger" with scenarios {
  with_sydney(() => {
    output = run_command("--cautious sydney.txt").stdout
    expect output.contains("The ranges allow for labels anywhere in their rows.")
    expect output.ends_with("Definitely bigger:\n09:00  Bondi over Manly\n")
  })
}

test "a plot with bad labels is reported, and the others are still read" with scenarios {
  with_sydney(() => {
    write_file("sydney.txt", concat([sydney, "\n", bad_labels]))
    expect run_command("sydney.txt") == CommandResult {
      exit_code: 1,
      stdout: sydney_report,
      stderr: "unplot: sydney.txt, line 12: the height labels 1, 2, 8, 9 fit no linear or logarithmic scale\n",
    }
  })
}

test "a symbol that isn't in the legend gets a warning" with scenarios {
  with_tool(() => {
    result = run_command("", input: "2 | * x\n1 |\n  +-+---+\n    0   6\n* = Bondi")
    expect result.exit_code == 0
    expect result.stderr
      == "unplot: standard input, line 1: warning: each x was skipped, since the legend doesn't name it\n"
    expect result.stdout.ends_with("No beach was definitely bigger than another.\n")
  })
}

test "input that has no plot, or can't be read, is reported" with scenarios {
  with_sydney(() => {
    expect run_command("")
      == CommandResult { exit_code: 1, stderr: "unplot: standard input: no plot was found\n" }
    expect run_command("", input: [0xff])
      == CommandResult { exit_code: 2, stderr: "unplot: standard input: it isn't UTF-8 text\n" }
    expect run_command("x sydney.txt") == CommandResult {
      exit_code: 2,
      stdout: sydney_report,
      stderr: "unplot: x: no such file or folder\n",
    }

    expect run_command("--loud").exit_code == 2
  })
}

// Changes one byte of a valid input, or cuts the input off there.
test "damaged input doesn't crash or hang the program" (
  position: u16,
  new_byte: u8?,
  is_cautious: Bool,
) {
  var input = copy sydney
  index = Int(position) % input.size
  if new_byte is some(byte) { input[index] = byte } else { input.truncate(index) }
  _ = tasks.isolated(
    limits: tasks.Limits { cpu: :total(1s), memory: 1 << 28 },
    () => plot.read_all(input.utf8_lossy(), is_cautious).size,
  )
}

test "a reader that goes away ends the tool with 141" with scenarios {
  with_sydney(() => {
    process = start_command("sydney.txt")
    process.close_output()
    expect process.wait_for_exit(1m) == 141
  })
}

test "a partly hidden value is labeled and never compared, and several marks are all shown"
    with scenarios {
  input = """
    5 | *   *
    4 |     *
    3 | #
    2 |
    1 | o   o
      +-+---+
        0   4
    Key: * Bondi  o Manly  # both
    """

  with_tool(() => {
    expect run_command("", input: input).stdout.lines()[3..].join("\n") == """
      Time  From  To   Bondi                       Manly
      0     -0.5  0.5  4.5 to 5.5 (partly hidden)  0.5 to 1.5 (partly hidden)
      4     3.5   4.5  4.5 to 5.5, 3.5 to 4.5      0.5 to 1.5

      Definitely bigger:
      4  Bondi over Manly
      """
    expect run_command("--csv ranges", input: input).stdout
        .replace("\"", "")
        .lines()[1..]
        .join("\n")
      == """
        standard input,1,,0,-0.5,0.5,Bondi,4.5,5.5,,partly hidden
        standard input,1,,0,-0.5,0.5,Manly,0.5,1.5,,partly hidden
        standard input,1,,4,3.5,4.5,Bondi,4.5,5.5,,seen
        standard input,1,,4,3.5,4.5,Bondi,3.5,4.5,,seen
        standard input,1,,4,3.5,4.5,Manly,0.5,1.5,,seen
        """
    expect run_command("--csv bigger", input: input).stdout.lines()[1..].join("\n")
      == "standard input,1,,4,3.5,4.5,Bondi,3.5,5.5,Manly,0.5,1.5,"
  })
}

test "a refused plot has no rows in either CSV" with scenarios {
  sheet = each(Sheet.all)
  with_tool(() => {
    result = run_command("--csv {sheet.name}", input: bad_labels)
    expect result.exit_code == 1 and result.stdout == sheet.header()
    expect result.stderr.contains("fit no linear or logarithmic scale")
  })
}

test "--unit is a wrong option without --archive, or with another unit" with scenarios {
  with_sydney(() => {
    result = run_command("--unit m sydney.txt")
    expect result.exit_code == 2 and result.stdout == ""
    expect result.stderr.contains("--unit needs --archive")
    expect run_command("--archive --unit yd sydney.txt").exit_code == 2
  })
}

test "an archive still joins the plots that can be read, and exits with the gravest code"
    with scenarios {
  with_sydney(() => {
    joined = """
      Definitely bigger:
      2021-01-03 09:00  Bondi over Manly
      2021-01-03 18:00  Manly over Bondi

      Beach  Against  Bigger  Smaller  Too close
      Bondi  Manly    1       1        1

      """
    expect run_command("--archive", input: sydney) == CommandResult { stdout: joined }

    write_file("bad.txt", bad_labels)
    write_file("victoria.txt", victoria)
    (files, exit_code) = each(("bad.txt", 1), ("victoria.txt", 1), ("x victoria.txt", 2))
    result = run_command("--archive {files} sydney.txt")
    expect result.exit_code == exit_code and result.stdout == joined
  })
}

test "an archive may be cautious" with scenarios {
  with_sydney(() => {
    expect run_command("--archive --cautious sydney.txt").stdout
      .ends_with("Bondi  Manly    1       0        2\n")
  })
}

test "a plot that's left out of an archive gets its warnings, and leaves just the header"
    with scenarios {
  sheet = each(Sheet.all)
  with_tool(() => {
    input = "2m | * x\n1m |\n   +-+---+\n     0   6\n* = Bondi"
    expect run_command("--archive --csv {sheet.name}", input: input) == CommandResult {
      exit_code: 1,
      stdout: sheet.archive_header(),
      stderr: """
        unplot: standard input, line 1: warning: each x was skipped, since the legend doesn't name it
        unplot: standard input, line 1: this plot can't be dated: its time labels are plain numbers

        """,
    }
  })
}

test "a title that may be the footnote of the plot before doesn't date its plot" with scenarios {
  with_tool(() => {
    alone = run_command("--archive", input: sydney)
    expect run_command("--archive", input: concat([sydney, "\n", sydney])) == alone

    result = run_command("--archive", input: concat([sydney, sydney]))
    expect result.exit_code == 1 and result.stderr.contains("line 13: this plot can't be dated")
  })
}

const plain_plot = """
  Sydney

  3m |
     |        *
  2m |  *           o
     |
  1m |  o     o
     |              *
  0m +--+-----+-----+--
      06:00 09:00 12:00

  Key: * Bondi   o Manly

  """

const plain_report = """
  good.txt, line 3: Sydney
  Heights are in m, on a linear scale.

  Time   From   To     Bondi         Manly
  06:00  05:45  06:15  1.75 to 2.25  0.75 to 1.25
  09:00  08:45  09:15  2.25 to 2.75  0.75 to 1.25
  12:00  11:45  12:15  0.25 to 0.75  1.75 to 2.25

  Definitely bigger:
  06:00  Bondi over Manly
  09:00  Bondi over Manly
  12:00  Manly over Bondi

  """

test "a file whose labels fit no scale is reported, and the next is still read" with scenarios {
  bad = """
    Sydney

    9m |
       |        *
    8m |  *           o
       |
    2m |  o     o
       |              *
    1m +--+-----+-----+--
        06:00 09:00 12:00

    Key: * Bondi   o Manly

    """

  with_tool(() => {
    write_file("bad.txt", bad)
    write_file("good.txt", plain_plot)
    result = run_command("bad.txt good.txt")
    expect result.exit_code == 1 and result.stdout == plain_report
    expect result.stderr.contains("fit no linear or logarithmic scale")
  })
}

test "a missing file's exit code outranks that of a plot with no legend" with scenarios {
  bare = """
    Sydney

    3m |
       |        *
    2m |  *           o
       |
    1m |  o     o
       |              *
    0m +--+-----+-----+--
        06:00 09:00 12:00

    """

  with_tool(() => {
    write_file("bare.txt", bare)
    write_file("good.txt", plain_plot)
    result = run_command("absent.txt bare.txt good.txt")
    expect result.exit_code == 2 and result.stdout == plain_report
    expect result.stderr.contains("no legend")
  })
}

test "a good plot isn't read if --unit comes without --archive" with scenarios {
  with_tool(() => {
    write_file("plot.txt", plain_plot)
    result = run_command("--unit m plot.txt")
    expect result.exit_code == 2 and result.stdout == ""
    expect result.stderr.contains("--archive")
  })
}

test "rows keep their order when only some names have a dash" with scenarios {
  with_tool(() => {
    input = "2 | *   o\n1 | o   *\n  +-+---+\n    1   5\n* = Bondi  o = Era - North"
    output = run_command("--csv ranges", input: input).stdout
    expect output.lines()[1..].map(row => row.contains("Era - North")) == [false, true, false, true]
  })
}
