// These tests run the real main with --places, on a simulated machine. The first are the owner's
// cases.
import server/scenarios { CommandResult, run_command, write_file }
import ./command { with_tool }

const sydney_in_thirds = """
  Sydney, 3 January 2021

  3m |  *
     |
     |
  2m |        *     o
     |
     |
  1m |  o           *
     |
     |
  0m +--+-----+-----+--
      06:00 09:00 12:00

  Key: * Bondi   o Manly

  """

const sydney_in_halves = """
  Sydney, 3 January 2021

  3.0m |
       |        *
  2.0m |  *
       |  o
  1.0m |        o
       |
  0.0m +--+-----+-----+--
        06:00 09:00 12:00

  Key: * Bondi   o Manly

  """

const torquay = """
  Torquay

  300cm |              *
        |
        |
  200cm |  *     o
        |
        |
  100cm |  o     *     o
        |
        |
    0cm +--+-----+-----+--
         06:00 09:00 12:00

  Key: * Bells   o Jan Juc

  """

const noosa = """
  Noosa

  6 ft |  *
  4 ft |        *     o
  2 ft |  o     o
  0 ft +--+-----+-----*--
        06:00 09:00 12:00

  Key: * Main Beach   o Sunshine

  """

const manly = """
  Surf (ft), 3 January 2021

  3 |  o
    |
  2 |        o
    |
  1 |              o
    |
  0 +--+-----+-----+--
     06:00 09:00 12:00

  Key: o Manly

  """

const bondi = """
  Surf (m), 3 January 2021

  3 |              *
    |
    |
  2 |        *
    |
    |
  1 |  *
    |
    |
  0 +--+-----+-----+--
     06:00 09:00 12:00

  Key: * Bondi

  """

test "heights with more places are rounded" with scenarios {
  with_tool(() => {
    write_file("sydney.txt", sydney_in_thirds)
    expect run_command("--places 1 sydney.txt") == CommandResult {
      stdout: """
        sydney.txt, line 3: Sydney, 3 January 2021
        Heights are in m, on a linear scale.

        Time   From   To     Bondi       Manly
        06:00  05:45  06:15  2.8 to 3.2  0.8 to 1.2
        09:00  08:45  09:15  1.8 to 2.2  missing (hidden or absent)
        12:00  11:45  12:15  0.8 to 1.2  1.8 to 2.2

        Definitely bigger:
        06:00  Bondi over Manly
        12:00  Manly over Bondi

        """,
    }
  })
}

test "heights with fewer places are filled out with zeros" with scenarios {
  with_tool(() => {
    write_file("sydney.txt", sydney_in_halves)
    expect run_command("--csv ranges --places 3 sydney.txt") == CommandResult {
      stdout: """
        file,line,title,time,from,to,beach,low,high,unit,status
        sydney.txt,3,"Sydney, 3 January 2021",06:00,05:45,06:15,Bondi,1.750,2.250,m,seen
        sydney.txt,3,"Sydney, 3 January 2021",06:00,05:45,06:15,Manly,1.250,1.750,m,seen
        sydney.txt,3,"Sydney, 3 January 2021",09:00,08:45,09:15,Bondi,2.250,2.750,m,seen
        sydney.txt,3,"Sydney, 3 January 2021",09:00,08:45,09:15,Manly,0.750,1.250,m,seen
        sydney.txt,3,"Sydney, 3 January 2021",12:00,11:45,12:15,Bondi,,,m,absent
        sydney.txt,3,"Sydney, 3 January 2021",12:00,11:45,12:15,Manly,,,m,absent

        """,
    }
  })
}

test "with no places there's no point" with scenarios {
  with_tool(() => {
    write_file("torquay.txt", torquay)
    expect run_command("--places 0 --csv bigger torquay.txt") == CommandResult {
      stdout: """
        file,line,title,time,from,to,bigger,bigger_low,bigger_high,smaller,smaller_low,smaller_high,unit
        torquay.txt,3,Torquay,06:00,05:45,06:15,Bells,183,217,Jan Juc,83,117,cm
        torquay.txt,3,Torquay,09:00,08:45,09:15,Jan Juc,183,217,Bells,83,117,cm
        torquay.txt,3,Torquay,12:00,11:45,12:15,Bells,283,317,Jan Juc,83,117,cm

        """,
    }
  })
}

test "whole and negative heights are filled out too, and the columns fit them" with scenarios {
  with_tool(() => {
    write_file("noosa.txt", noosa)
    expect run_command("--places 2 noosa.txt") == CommandResult {
      stdout: """
        noosa.txt, line 3: Noosa
        Heights are in ft, on a linear scale.

        Time   From   To     Main Beach     Sunshine
        06:00  05:45  06:15  5.00 to 7.00   1.00 to 3.00
        09:00  08:45  09:15  3.00 to 5.00   1.00 to 3.00
        12:00  11:45  12:15  -1.00 to 1.00  3.00 to 5.00

        Definitely bigger:
        06:00  Main Beach over Sunshine
        12:00  Sunshine over Main Beach

        """,
    }
  })
}

test "an archive's ranges have the places in metres" with scenarios {
  with_tool(() => {
    write_file("manly.txt", manly)
    write_file("bondi.txt", bondi)
    expect run_command("--archive --csv ranges --places 1 manly.txt bondi.txt") == CommandResult {
      stdout: """
        time,from,to,beach,low,high,status
        2021-01-03 06:00,2021-01-03 05:45,2021-01-03 06:15,Bondi,0.8,1.2,seen
        2021-01-03 06:00,2021-01-03 05:45,2021-01-03 06:15,Manly,0.8,1.0,seen
        2021-01-03 09:00,2021-01-03 08:45,2021-01-03 09:15,Bondi,1.8,2.2,seen
        2021-01-03 09:00,2021-01-03 08:45,2021-01-03 09:15,Manly,0.5,0.7,seen
        2021-01-03 12:00,2021-01-03 11:45,2021-01-03 12:15,Bondi,2.8,3.2,seen
        2021-01-03 12:00,2021-01-03 11:45,2021-01-03 12:15,Manly,0.2,0.4,seen

        """,
    }
  })
}

test "so do an archive's verdicts" with scenarios {
  with_tool(() => {
    write_file("manly.txt", manly)
    write_file("bondi.txt", bondi)
    expect run_command("--archive --csv bigger --places 1 manly.txt bondi.txt") == CommandResult {
      stdout: """
        time,from,to,bigger,bigger_low,bigger_high,smaller,smaller_low,smaller_high
        2021-01-03 09:00,2021-01-03 08:45,2021-01-03 09:15,Bondi,1.8,2.2,Manly,0.5,0.7
        2021-01-03 12:00,2021-01-03 11:45,2021-01-03 12:15,Bondi,2.8,3.2,Manly,0.2,0.4

        """,
    }
  })
}

test "the tally's counts are still whole numbers" with scenarios {
  with_tool(() => {
    write_file("manly.txt", manly)
    write_file("bondi.txt", bondi)
    expect run_command("--archive --places 1 manly.txt bondi.txt") == CommandResult {
      stdout: """
        Definitely bigger:
        2021-01-03 09:00  Bondi over Manly
        2021-01-03 12:00  Bondi over Manly

        Beach  Against  Bigger  Smaller  Too close
        Bondi  Manly    2       0        1

        """,
    }
  })
}

test "seven places is a wrong option" with scenarios {
  with_tool(() => {
    write_file("sydney.txt", sydney_in_halves)
    result = run_command("--places 7 sydney.txt")
    expect result.exit_code == 2 and result.stdout == "" and result.stderr.contains("--places")
  })
}

test "so is any other N, or none" with scenarios {
  with_tool(() => {
    write_file("noosa.txt", noosa)
    rest = each("-1", "1.5", "1.0", "one", "99999999999999999999", "noosa.txt", "--cautious", "")
    result = run_command("noosa.txt --places {rest}")
    expect result.exit_code == 2 and result.stdout == "" and result.stderr.contains("--places")
  })
}

test "the help describes --places" with scenarios {
  with_tool(() => {
    expect run_command("--help").stdout
      .contains("--places N   write heights with N decimal places, from 0 to 6")
  })
}

test "ranges are rounded outward, but beaches are compared before that" with scenarios {
  with_tool(() => {
    expect run_command("--places 0", input: sydney_in_halves).stdout.lines()[3..].join("\n") == """
      Time   From   To     Bondi             Manly
      06:00  05:45  06:15  1 to 3            1 to 2
      09:00  08:45  09:15  2 to 3            0 to 2
      12:00  11:45  12:15  missing (absent)  missing (absent)

      Definitely bigger:
      09:00  Bondi over Manly
      """
    expect run_command("--places 0 --csv bigger", input: sydney_in_halves).stdout
      .ends_with(",09:00,08:45,09:15,Bondi,2,3,Manly,0,2,m\n")
  })
}

test "a cautious range has the places too" with scenarios {
  with_tool(() => {
    expect run_command("--cautious", input: noosa).stdout.contains("  4 to 9  ")
    expect run_command("--cautious --places 1", input: noosa).stdout.contains("  4.0 to 9.0  ")
  })
}

test "every mark is still listed, and numbers that aren't heights are left alone" with scenarios {
  input = """
    Buoy 1.25

    0.5 | *   *
    0.4 |     *
    0.3 | #
    0.2 |
    0.1 | o   o
        +-+---+
          0   4
    Key: * Bondi  o Manly  # both
    """

  with_tool(() => {
    expect run_command("--places 0", input: input).stdout == """
      standard input, line 3: Buoy 1.25
      Heights are on a linear scale.

      Time  From  To   Bondi                   Manly
      0     -0.5  0.5  0 to 1 (partly hidden)  0 to 1 (partly hidden)
      4     3.5   4.5  0 to 1, 0 to 1          0 to 1

      Definitely bigger:
      4  Bondi over Manly

      """

    refused = input.replace("0.5", "9.5")
    expect run_command("", input: refused).stderr.contains("0.3, 0.4, 9.5")
    expect run_command("--places 3", input: refused) == run_command("", input: refused)
  })
}
