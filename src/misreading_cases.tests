// The owner's cases of labels, units and legends that are easy to misread, run through the real
// main.
import server/scenarios { run_command, write_file }
import ./command { with_tool }

test "a height label with two numbers is refused" with scenarios {
  with_tool(() => {
    write_file(
      "both.txt",
      """
        Surf (m), 3 January 2021

        1.8m  6 |  *           o
                |        o
        0.9m  3 |  o     *
                |              *
        0.0m  0 +--+-----+-----+--
                 06:00 09:00 12:00
        Key: * = Bondi  o = Manly
        """,
    )

    write_file(
      "bands.txt",
      """
        Surf (m), 3 January 2021

        2 - 3 |  *           o
              |        o
        1 - 2 |  o     *
              |              *
        0 - 1 +--+-----+-----+--
               06:00 09:00 12:00
        Key: * = Bondi  o = Manly
        """,
    )

    write_file(
      "inches.txt",
      """
        Surf (m), 3 January 2021

        2 ft 6 in |  *           o
                  |        o
        2 ft 3 in |  o     *
                  |              *
        2 ft 0 in +--+-----+-----+--
                   06:00 09:00 12:00
        Key: * = Bondi  o = Manly
        """,
    )

    write_file(
      "good.txt",
      """
        Surf (m), 3 January 2021

        Hm0 2 |  *           o
              |        o
            1 |  o     *
              |              *
            0 +--+-----+-----+--
               06:00 09:00 12:00
        Key: * = Kirra  o = Noosa
        """,
    )

    result = run_command("--archive --csv ranges both.txt bands.txt inches.txt good.txt")
    expect result.stdout == """
      time,from,to,beach,low,high,status
      2021-01-03 06:00,2021-01-03 05:45,2021-01-03 06:15,Kirra,1.75,2.25,seen
      2021-01-03 06:00,2021-01-03 05:45,2021-01-03 06:15,Noosa,0.75,1.25,seen
      2021-01-03 09:00,2021-01-03 08:45,2021-01-03 09:15,Kirra,0.75,1.25,seen
      2021-01-03 09:00,2021-01-03 08:45,2021-01-03 09:15,Noosa,1.25,1.75,seen
      2021-01-03 12:00,2021-01-03 11:45,2021-01-03 12:15,Kirra,0.25,0.75,seen
      2021-01-03 12:00,2021-01-03 11:45,2021-01-03 12:15,Noosa,1.75,2.25,seen

      """
    expect result.exit_code == 1
    expect result.stderr.count("height label") == 3
  })
}

test "a title's unit may follow a name with digits, or end in a stop" with scenarios {
  with_tool(() => {
    write_file(
      "a.txt",
      """
        Surf (Hm0 ft), 3 January 2021

        2 |  *
          |
        1 |        *
          |
        0 +--+-----+--
           06:00 09:00
        Key: * = Bondi
        """,
    )

    write_file(
      "b.txt",
      """
        3 January 2021, surf (H1/3 ft)

        2 |  *
          |
        1 |        *
          |
        0 +--+-----+--
           06:00 09:00
        Key: * = Kirra
        """,
    )

    write_file(
      "c.txt",
      """
        Surf (ft.), 3 January 2021

        2 |  *
          |
        1 |        *
          |
        0 +--+-----+--
           06:00 09:00
        Key: * = Manly
        """,
    )

    result = run_command("--archive --unit m --csv ranges a.txt b.txt c.txt")
    expect result.stdout == """
      time,from,to,beach,low,high,status
      2021-01-03 06:00,2021-01-03 05:45,2021-01-03 06:15,Bondi,0.5334,0.6858,seen
      2021-01-03 06:00,2021-01-03 05:45,2021-01-03 06:15,Kirra,0.5334,0.6858,seen
      2021-01-03 06:00,2021-01-03 05:45,2021-01-03 06:15,Manly,0.5334,0.6858,seen
      2021-01-03 09:00,2021-01-03 08:45,2021-01-03 09:15,Bondi,0.2286,0.381,seen
      2021-01-03 09:00,2021-01-03 08:45,2021-01-03 09:15,Kirra,0.2286,0.381,seen
      2021-01-03 09:00,2021-01-03 08:45,2021-01-03 09:15,Manly,0.2286,0.381,seen

      """
    expect result.exit_code == 0
    expect result.stderr == ""
  })
}

test "--unit isn't trusted for a plot that mentions another" with scenarios {
  with_tool(() => {
    write_file(
      "square.txt",
      """
        Surf [ft], 3 January 2021

        2 |  *
          |
        1 |        *
          |
        0 +--+-----+--
           06:00 09:00
        Key: * = Bondi
        """,
    )

    write_file(
      "words.txt",
      """
        Surf in feet, 3 January 2021

        2 |  *
          |
        1 |        *
          |
        0 +--+-----+--
           06:00 09:00
        Key: * = Bondi
        """,
    )

    write_file(
      "inches.txt",
      """
        Surf (inches), 3 January 2021

        2 |  *
          |
        1 |        *
          |
        0 +--+-----+--
           06:00 09:00
        Key: * = Bondi
        """,
    )

    write_file(
      "under.txt",
      """
        Surf, 3 January 2021
        Height (ft)

        2 |  *
          |
        1 |        *
          |
        0 +--+-----+--
           06:00 09:00
        Key: * = Bondi
        """,
    )

    write_file(
      "name.txt",
      """
        Surf, 3 January 2021

        2 |  *
          |
        1 |        *
          |
        0 +--+-----+--
           06:00 09:00
        Key: * = Bondi (ft)
        """,
    )

    write_file(
      "joined.txt",
      """
        Surf (m)

        2 |  *
          |
        1 |              *
          |
        0 +--+-----------+--
          3/1/2021    4/1/2021
        Key: * = Avoca
        Manly (ft)

        2 |  *
          |
        1 |              *
          |
        0 +--+-----------+--
          3/1/2021    4/1/2021
        Key: * = Manly
        """,
    )

    write_file(
      "agrees.txt",
      """
        Surf in metres, 3 January 2021

        2 |  *
          |
        1 |        *
          |
        0 +--+-----+--
           06:00 09:00
        Key: * = Kirra
        """,
    )

    write_file(
      "depth.txt",
      """
        3 January 2021, buoy in 80 ft of water

        2 |  *
          |
        1 |        *
          |
        0 +--+-----+--
           06:00 09:00
        Key: * = Noosa
        """,
    )

    result = run_command(
      "--archive --unit m --csv ranges square.txt words.txt inches.txt under.txt name.txt joined.txt agrees.txt depth.txt"
    )
    expect result.stdout == """
      time,from,to,beach,low,high,status
      2021-01-03 00:00,2021-01-02 23:00,2021-01-03 01:00,Avoca,1.75,2.25,seen
      2021-01-03 06:00,2021-01-03 05:45,2021-01-03 06:15,Kirra,1.75,2.25,seen
      2021-01-03 06:00,2021-01-03 05:45,2021-01-03 06:15,Noosa,1.75,2.25,seen
      2021-01-03 09:00,2021-01-03 08:45,2021-01-03 09:15,Kirra,0.75,1.25,seen
      2021-01-03 09:00,2021-01-03 08:45,2021-01-03 09:15,Noosa,0.75,1.25,seen
      2021-01-04 00:00,2021-01-03 23:00,2021-01-04 01:00,Avoca,0.75,1.25,seen

      """
    expect result.exit_code == 1
    expect result.stderr.count("no known unit") == 6
  })
}

test "a date under a clock label is that label's day" with scenarios {
  with_tool(() => {
    write_file(
      "two.txt",
      """
        Surf (m), 3 January 2021

        2 |  *           o
          |        o
        1 |  o     *
          |              *
        0 +--+-----+-----+--
           18:00 00:00 06:00
           2 Jan 3 Jan
        Key: * = Bondi  o = Manly
        """,
    )

    write_file(
      "midnight.txt",
      """
        Surf (m), 3 January 2021

        2 |  *           o
          |        o
        1 |  o     *
          |              *
        0 +--+-----+-----+--
           18:00 00:00 06:00
                 3 Jan
        Key: * = Kirra  o = Noosa
        """,
    )

    write_file(
      "first.txt",
      """
        Surf (m), 3 January 2021

        2 |  *           o
          |        o
        1 |  o     *
          |              *
        0 +--+-----+-----+--
           18:00 00:00 06:00
           2 Jan
        Key: * = Avoca  o = Coogee
        """,
    )

    result = run_command("--archive --csv ranges two.txt midnight.txt first.txt")
    expect result.stdout == """
      time,from,to,beach,low,high,status
      2021-01-02 18:00,2021-01-02 17:30,2021-01-02 18:30,Avoca,1.75,2.25,seen
      2021-01-02 18:00,2021-01-02 17:30,2021-01-02 18:30,Bondi,1.75,2.25,seen
      2021-01-02 18:00,2021-01-02 17:30,2021-01-02 18:30,Coogee,0.75,1.25,seen
      2021-01-02 18:00,2021-01-02 17:30,2021-01-02 18:30,Kirra,1.75,2.25,seen
      2021-01-02 18:00,2021-01-02 17:30,2021-01-02 18:30,Manly,0.75,1.25,seen
      2021-01-02 18:00,2021-01-02 17:30,2021-01-02 18:30,Noosa,0.75,1.25,seen
      2021-01-03 00:00,2021-01-02 23:30,2021-01-03 00:30,Avoca,0.75,1.25,seen
      2021-01-03 00:00,2021-01-02 23:30,2021-01-03 00:30,Bondi,0.75,1.25,seen
      2021-01-03 00:00,2021-01-02 23:30,2021-01-03 00:30,Coogee,1.25,1.75,seen
      2021-01-03 00:00,2021-01-02 23:30,2021-01-03 00:30,Kirra,0.75,1.25,seen
      2021-01-03 00:00,2021-01-02 23:30,2021-01-03 00:30,Manly,1.25,1.75,seen
      2021-01-03 00:00,2021-01-02 23:30,2021-01-03 00:30,Noosa,1.25,1.75,seen
      2021-01-03 06:00,2021-01-03 05:30,2021-01-03 06:30,Avoca,0.25,0.75,seen
      2021-01-03 06:00,2021-01-03 05:30,2021-01-03 06:30,Bondi,0.25,0.75,seen
      2021-01-03 06:00,2021-01-03 05:30,2021-01-03 06:30,Coogee,1.75,2.25,seen
      2021-01-03 06:00,2021-01-03 05:30,2021-01-03 06:30,Kirra,0.25,0.75,seen
      2021-01-03 06:00,2021-01-03 05:30,2021-01-03 06:30,Manly,1.75,2.25,seen
      2021-01-03 06:00,2021-01-03 05:30,2021-01-03 06:30,Noosa,1.75,2.25,seen

      """
    expect result.exit_code == 0
    expect result.stderr == ""
  })
}

test "p.m. and four digits are times of day, and what can't be joined is refused" with scenarios {
  with_tool(() => {
    write_file(
      "pm.txt",
      """
        Surf (m), 3 January 2021

        2 |  *           o
          |        o
        1 |  o     *
          |              *
        0 +--+-----+-----+--
           6:00  7:00  8:00
           p.m.  p.m.  p.m.
        Key: * = Bondi  o = Manly
        """,
    )

    write_file(
      "rows.txt",
      """
        Surf (m), 3 January 2021

        2 |  *           o
          |        o
        1 |  o     *
          |              *
        0 +--+-----+-----+--
           1000  1100  1200
           3 Jan 3 Jan 3 Jan
        Key: * = Kirra  o = Noosa
        """,
    )

    write_file(
      "row.txt",
      """
        Surf (m), 2021

        2 |     *
          |
        1 |                    *
          |
        0 +-----+--------------+-----
           4 Jan 1000     4 Jan 1100
        Key: * = Avoca
        """,
    )

    write_file(
      "ordinals.txt",
      """
        Surf (m), 3 January 2021

        2 |  *           o
          |        o
        1 |  o     *
          |              *
        0 +--+-----+-----+--
           12:00 12:00 12:00
            3rd   5th   7th
        Key: * = Bondi  o = Manly
        """,
    )

    write_file(
      "stray.txt",
      """
        Surf (m), 3 January 2021

        2 |  *           o
          |        o
        1 |  o     *
          |              *
        0 +--+-----+-----+--
           6:00  7:00  8:00     pm
        Key: * = Bondi  o = Manly
        """,
    )

    result = run_command("--archive --csv ranges pm.txt rows.txt row.txt ordinals.txt stray.txt")
    expect result.stdout == """
      time,from,to,beach,low,high,status
      2021-01-03 10:00,2021-01-03 09:55,2021-01-03 10:05,Kirra,1.75,2.25,seen
      2021-01-03 10:00,2021-01-03 09:55,2021-01-03 10:05,Noosa,0.75,1.25,seen
      2021-01-03 11:00,2021-01-03 10:55,2021-01-03 11:05,Kirra,0.75,1.25,seen
      2021-01-03 11:00,2021-01-03 10:55,2021-01-03 11:05,Noosa,1.25,1.75,seen
      2021-01-03 12:00,2021-01-03 11:55,2021-01-03 12:05,Kirra,0.25,0.75,seen
      2021-01-03 12:00,2021-01-03 11:55,2021-01-03 12:05,Noosa,1.75,2.25,seen
      2021-01-03 18:00,2021-01-03 17:55,2021-01-03 18:05,Bondi,1.75,2.25,seen
      2021-01-03 18:00,2021-01-03 17:55,2021-01-03 18:05,Manly,0.75,1.25,seen
      2021-01-03 19:00,2021-01-03 18:55,2021-01-03 19:05,Bondi,0.75,1.25,seen
      2021-01-03 19:00,2021-01-03 18:55,2021-01-03 19:05,Manly,1.25,1.75,seen
      2021-01-03 20:00,2021-01-03 19:55,2021-01-03 20:05,Bondi,0.25,0.75,seen
      2021-01-03 20:00,2021-01-03 19:55,2021-01-03 20:05,Manly,1.75,2.25,seen
      2021-01-04 10:00,2021-01-04 09:58,2021-01-04 10:02,Avoca,1.75,2.25,seen
      2021-01-04 11:00,2021-01-04 10:58,2021-01-04 11:02,Avoca,0.75,1.25,seen

      """
    expect result.exit_code == 1
    expect result.stderr.count("time label") == 2
  })
}

test "a name of several parts is kept whole, but not a remark" with scenarios {
  with_tool(() => {
    write_file(
      "north.txt",
      """
        Surf (m), 3 January 2021

        2 |  *
          |
        1 |        *
          |
        0 +--+-----+--
           06:00 09:00
        Key: * = Narrabeen - North
        """,
    )

    write_file(
      "south.txt",
      """
        Surf (m), 3 January 2021

        2 |  *
          |
        1 |        *
          |
        0 +--+-----+--
           06:00 09:00
        Key: * = Narrabeen - South
        """,
    )

    write_file(
      "ends.txt",
      """
        Surf (m), 3 January 2021

        2 |  *           o
          |        o
        1 |  o     *
          |              *
        0 +--+-----+-----+--
           06:00 09:00 12:00
        Key: * = Bondi (N)  o = Bondi (S)
        """,
    )

    write_file(
      "signs.txt",
      """
        Surf (m), 3 January 2021

        2 |  *           o
          |        o
        1 |  o     *
          |              *
        0 +--+-----+-----+--
           06:00 09:00 12:00
        Key: * = Main Beach, QLD  o = Reef #2
        """,
    )

    write_file(
      "last.txt",
      """
        Surf (m), 3 January 2021

        2 |  *           o
          |        o
        1 |  o     *
          |              *
        0 +--+-----+-----+--
           06:00 09:00 12:00
        Bondi, NSW *
        Bells, VIC o
        """,
    )

    write_file(
      "square.txt",
      """
        Surf (m), 3 January 2021

        2 |  *
          |
        1 |        *
          |
        0 +--+-----+--
           06:00 09:00
        Key: * Main Beach [QLD]
        """,
    )

    write_file(
      "remarks.txt",
      """
        Surf (m), 3 January 2021

        2 |  *           o
          |        o
        1 |  o     *
          |              *
        0 +--+-----+-----+--
           06:00 09:00 12:00
        Key: * = Kirra (m)  o = Noosa, estimated
        """,
    )

    result = run_command(
      "--archive --csv ranges north.txt south.txt ends.txt signs.txt last.txt square.txt remarks.txt"
    )
    expect result.stdout == """
      time,from,to,beach,low,high,status
      2021-01-03 06:00,2021-01-03 05:45,2021-01-03 06:15,"Bells, VIC",0.75,1.25,seen
      2021-01-03 06:00,2021-01-03 05:45,2021-01-03 06:15,Bondi (N),1.75,2.25,seen
      2021-01-03 06:00,2021-01-03 05:45,2021-01-03 06:15,Bondi (S),0.75,1.25,seen
      2021-01-03 06:00,2021-01-03 05:45,2021-01-03 06:15,"Bondi, NSW",1.75,2.25,seen
      2021-01-03 06:00,2021-01-03 05:45,2021-01-03 06:15,Kirra,1.75,2.25,seen
      2021-01-03 06:00,2021-01-03 05:45,2021-01-03 06:15,Main Beach [QLD],1.75,2.25,seen
      2021-01-03 06:00,2021-01-03 05:45,2021-01-03 06:15,"Main Beach, QLD",1.75,2.25,seen
      2021-01-03 06:00,2021-01-03 05:45,2021-01-03 06:15,Narrabeen - North,1.75,2.25,seen
      2021-01-03 06:00,2021-01-03 05:45,2021-01-03 06:15,Narrabeen - South,1.75,2.25,seen
      2021-01-03 06:00,2021-01-03 05:45,2021-01-03 06:15,Noosa,0.75,1.25,seen
      2021-01-03 06:00,2021-01-03 05:45,2021-01-03 06:15,Reef #2,0.75,1.25,seen
      2021-01-03 09:00,2021-01-03 08:45,2021-01-03 09:15,"Bells, VIC",1.25,1.75,seen
      2021-01-03 09:00,2021-01-03 08:45,2021-01-03 09:15,Bondi (N),0.75,1.25,seen
      2021-01-03 09:00,2021-01-03 08:45,2021-01-03 09:15,Bondi (S),1.25,1.75,seen
      2021-01-03 09:00,2021-01-03 08:45,2021-01-03 09:15,"Bondi, NSW",0.75,1.25,seen
      2021-01-03 09:00,2021-01-03 08:45,2021-01-03 09:15,Kirra,0.75,1.25,seen
      2021-01-03 09:00,2021-01-03 08:45,2021-01-03 09:15,Main Beach [QLD],0.75,1.25,seen
      2021-01-03 09:00,2021-01-03 08:45,2021-01-03 09:15,"Main Beach, QLD",0.75,1.25,seen
      2021-01-03 09:00,2021-01-03 08:45,2021-01-03 09:15,Narrabeen - North,0.75,1.25,seen
      2021-01-03 09:00,2021-01-03 08:45,2021-01-03 09:15,Narrabeen - South,0.75,1.25,seen
      2021-01-03 09:00,2021-01-03 08:45,2021-01-03 09:15,Noosa,1.25,1.75,seen
      2021-01-03 09:00,2021-01-03 08:45,2021-01-03 09:15,Reef #2,1.25,1.75,seen
      2021-01-03 12:00,2021-01-03 11:45,2021-01-03 12:15,"Bells, VIC",1.75,2.25,seen
      2021-01-03 12:00,2021-01-03 11:45,2021-01-03 12:15,Bondi (N),0.25,0.75,seen
      2021-01-03 12:00,2021-01-03 11:45,2021-01-03 12:15,Bondi (S),1.75,2.25,seen
      2021-01-03 12:00,2021-01-03 11:45,2021-01-03 12:15,"Bondi, NSW",0.25,0.75,seen
      2021-01-03 12:00,2021-01-03 11:45,2021-01-03 12:15,Kirra,0.25,0.75,seen
      2021-01-03 12:00,2021-01-03 11:45,2021-01-03 12:15,"Main Beach, QLD",0.25,0.75,seen
      2021-01-03 12:00,2021-01-03 11:45,2021-01-03 12:15,Noosa,1.75,2.25,seen
      2021-01-03 12:00,2021-01-03 11:45,2021-01-03 12:15,Reef #2,1.75,2.25,seen

      """
    expect result.exit_code == 0
    expect result.stderr == ""
  })
}

test "a symbol on each side of a dash is one sample" with scenarios {
  with_tool(() => {
    write_file(
      "one.txt",
      """
        Surf (m), 3 January 2021

        3 |    * - * Bondi
          |    o - o Manly
        2 |  *           o
          |        o
        1 |  o     *
          |              *
        0 +--+-----+-----+--
           06:00 09:00 12:00
        """,
    )

    write_file(
      "two.txt",
      """
        Surf (m), 3 January 2021

        3 |    * -- * Kirra
          |    o -- o Noosa
        2 |  *           o
          |        o
        1 |  o     *
          |              *
        0 +--+-----+-----+--
           06:00 09:00 12:00
        """,
    )

    result = run_command("--archive --csv ranges one.txt two.txt")
    expect result.stdout == """
      time,from,to,beach,low,high,status
      2021-01-03 06:00,2021-01-03 05:45,2021-01-03 06:15,Bondi,1.75,2.25,seen
      2021-01-03 06:00,2021-01-03 05:45,2021-01-03 06:15,Kirra,1.75,2.25,seen
      2021-01-03 06:00,2021-01-03 05:45,2021-01-03 06:15,Manly,0.75,1.25,seen
      2021-01-03 06:00,2021-01-03 05:45,2021-01-03 06:15,Noosa,0.75,1.25,seen
      2021-01-03 09:00,2021-01-03 08:45,2021-01-03 09:15,Bondi,0.75,1.25,seen
      2021-01-03 09:00,2021-01-03 08:45,2021-01-03 09:15,Kirra,0.75,1.25,seen
      2021-01-03 09:00,2021-01-03 08:45,2021-01-03 09:15,Manly,1.25,1.75,seen
      2021-01-03 09:00,2021-01-03 08:45,2021-01-03 09:15,Noosa,1.25,1.75,seen
      2021-01-03 12:00,2021-01-03 11:45,2021-01-03 12:15,Bondi,0.25,0.75,seen
      2021-01-03 12:00,2021-01-03 11:45,2021-01-03 12:15,Kirra,0.25,0.75,seen
      2021-01-03 12:00,2021-01-03 11:45,2021-01-03 12:15,Manly,1.75,2.25,seen
      2021-01-03 12:00,2021-01-03 11:45,2021-01-03 12:15,Noosa,1.75,2.25,seen

      """
    expect result.exit_code == 0
    expect result.stderr == ""
  })
}

test "a second legend's symbols are skipped, though they're far from their names" with scenarios {
  with_tool(() => {
    write_file(
      "plot.txt",
      """
        Surf (m), 3 January 2021

        3 |    *     Bondi
          |    o     Manly
        2 |  *           o
          |        o
        1 |  o     *
          |              *
        0 +--+-----+-----+--
           06:00 09:00 12:00
        Key: * = Bondi  o = Manly
        """,
    )

    result = run_command("--archive --csv ranges plot.txt")
    expect result.stdout == """
      time,from,to,beach,low,high,status
      2021-01-03 06:00,2021-01-03 05:45,2021-01-03 06:15,Bondi,1.75,2.25,seen
      2021-01-03 06:00,2021-01-03 05:45,2021-01-03 06:15,Manly,0.75,1.25,seen
      2021-01-03 09:00,2021-01-03 08:45,2021-01-03 09:15,Bondi,0.75,1.25,seen
      2021-01-03 09:00,2021-01-03 08:45,2021-01-03 09:15,Manly,1.25,1.75,seen
      2021-01-03 12:00,2021-01-03 11:45,2021-01-03 12:15,Bondi,0.25,0.75,seen
      2021-01-03 12:00,2021-01-03 11:45,2021-01-03 12:15,Manly,1.75,2.25,seen

      """
    expect result.exit_code == 0
    expect result.stderr.count("skipped") == 2
  })
}
