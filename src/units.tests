import server/scenarios { run_command, write_file }
import ./command { with_tool }

test "the labels' unit comes first, then the title's, then the option's" {
  expect of("m", "Heights (ft) (cm)", :cm) == :m
  expect of("", "Heights (ft)", :cm) == :ft
  expect of("", "Heights", :cm) == :cm
}

test "each known unit, in a label or in any case in a title" {
  (word, unit): (Str, Unit) =
    each(("m", :m), ("metres", :m), ("meters", :m), ("cm", :cm), ("ft", :ft), ("feet", :ft))
  expect of(word, "", none) == unit
  expect of("", "Bondi ({word.upper_ascii()}), 2021", none) == unit
}

test "a title's unit may have other words beside it, or be given twice" {
  title = each(
    "Bondi (NSW) (ft)",
    "Bondi ( ft )",
    "Bondi (in feet)",
    "Bondi (2021, ft)",
    "Bondi (height (ft))",
    "Bondi (ft (roughly))",
    "Bondi (ft) and Manly (Feet)",
    "Bondi (buoy in 80 m of water) (ft)",
  )

  expect of("", title, :cm) == :ft
}

test "other words are ignored" {
  title = each("", "(NSW)", "()", "(m/s)", "(mm)", "(80 m)", "(depth=80 m.)", "(6 a.m.)", "Målaga")
  expect of("", title, :ft) == :ft
  expect of("", title, none) fails :not_given
}

test "a unit outside round brackets, or an initial, only rules out a different option" {
  title = each("in m", "[m]", "(m", "m)", "(a) m (b)", "(by M. Smith)", "(6 a. m.)")
  expect of("", title, :m) == :m
  expect of("", title, :ft) fails :contradicted("m")
  expect of("", title, none) fails :not_given
}

test "an unknown unit, or two in the title, isn't settled by what comes after" {
  expect of("s", "Period (m)", :m) fails :unknown("s")
  expect of("", each("Bondi (m) (ft)", "Bondi (m or ft)"), :m) fails :several
}

test "ranges become metres, rounded outward" {
  expect Unit.ft.in_metres(Range { low: 2_500_000, high: 3_500_000 })
    == Range { low: 762_000, high: 1_066_800 }
  expect Unit.ft.in_metres(Range { low: -1, high: 1 }) == Range { low: -1, high: 1 }
  expect Unit.cm.in_metres(Range { low: 199, high: 201 }) == Range { low: 1, high: 3 }
  expect Unit.cm.in_metres(Range { low: -201, high: -199 }) == Range { low: -3, high: -1 }

  widest = Range { low: Int.min_value(), high: Int.max_value() }
  expect Unit.m.in_metres(widest) == widest
}

test "a title's unit may follow a name with digits, or end in a stop" with scenarios {
  with_tool(() => {
    write_file(
      "a.txt",
      """
        Surf (Hm0 ft), 3 January 2021

        2 |  *
          |
        1 |        *
          |
        0 +--+-----+--
           06:00 09:00
        Key: * = Bondi
        """,
    )

    write_file(
      "b.txt",
      """
        3 January 2021, surf (H1/3 ft)

        2 |  *
          |
        1 |        *
          |
        0 +--+-----+--
           06:00 09:00
        Key: * = Kirra
        """,
    )

    write_file(
      "c.txt",
      """
        Surf (ft.), 3 January 2021

        2 |  *
          |
        1 |        *
          |
        0 +--+-----+--
           06:00 09:00
        Key: * = Manly
        """,
    )

    result = run_command("--archive --unit m --csv ranges a.txt b.txt c.txt")
    expect result.stdout == """
      time,from,to,beach,low,high,status
      2021-01-03 06:00,2021-01-03 05:45,2021-01-03 06:15,Bondi,0.5334,0.6858,seen
      2021-01-03 06:00,2021-01-03 05:45,2021-01-03 06:15,Kirra,0.5334,0.6858,seen
      2021-01-03 06:00,2021-01-03 05:45,2021-01-03 06:15,Manly,0.5334,0.6858,seen
      2021-01-03 09:00,2021-01-03 08:45,2021-01-03 09:15,Bondi,0.2286,0.381,seen
      2021-01-03 09:00,2021-01-03 08:45,2021-01-03 09:15,Kirra,0.2286,0.381,seen
      2021-01-03 09:00,2021-01-03 08:45,2021-01-03 09:15,Manly,0.2286,0.381,seen

      """
    expect result.exit_code == 0
    expect result.stderr == ""
  })
}
