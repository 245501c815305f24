// These tests run the real main with --archive, on a simulated machine. The first are the owner's
// cases.
import server/scenarios { CommandResult, run_command, write_file }
import ./command { with_tool }

test "plots of one beach each are compared, in metres" with scenarios {
  with_tool(() => {
    write_file(
      "manly.txt",
      """
        Manly surf, 3/1/2021

          8ft |                 *
              |
          6ft |           *
              |                       *
          4ft |
              |     *
          2ft |
              |
          0ft +-----+-----+-----+-----+----
                  06:00 09:00 12:00 15:00
        Key: * Manly
        """,
    )
    write_file(
      "bondi.txt",
      """
        Bondi, 3 January 2021

           3m |
              |
           2m |     *     *
              |                       *
           1m |                 *
              |
           0m +-----+-----+-----+-----+----
                  06:00 09:00 12:00 15:00
        Key: * Bondi
        """,
    )

    result = run_command("--archive manly.txt bondi.txt")
    expect result.stdout == """
      Definitely bigger:
      2021-01-03 06:00  Bondi over Manly
      2021-01-03 12:00  Manly over Bondi

      Beach  Against  Bigger  Smaller  Too close
      Bondi  Manly    1       1        2

      """
    expect result.exit_code == 0
    expect result.stderr == ""
  })
}

test "an archive's ranges join by name, and keep the gravest status" with scenarios {
  with_tool(() => {
    write_file(
      "a.txt",
      """
        Sydney, 3 January 2021

           3m |
              |                 *
           2m |     *
              |           o     #
           1m |     o           o
              |
           0m +-----+-----+-----+-----+----
                  06:00 09:00 12:00 15:00
        Key: * Manly  o Bondi  # both
        """,
    )
    write_file(
      "b.txt",
      """
        Northern beaches, 2021-01-03

           3m |                 x
              |     x                       x
           2m |
              |
           1m |
              |
           0m +-----+-----------+-----------+----
                  06:00       09:00       12:00
        Key: x MANLY  o Avalon
        """,
    )

    result = run_command("--archive --csv ranges a.txt b.txt")
    expect result.stdout == """
      time,from,to,beach,low,high,status
      2021-01-03 06:00,2021-01-03 05:45,2021-01-03 06:15,Avalon,,,hidden or absent
      2021-01-03 06:00,2021-01-03 05:45,2021-01-03 06:15,Bondi,0.75,1.25,seen
      2021-01-03 06:00,2021-01-03 05:45,2021-01-03 06:15,Manly,1.75,2.75,seen
      2021-01-03 09:00,2021-01-03 08:45,2021-01-03 09:15,Avalon,,,hidden or absent
      2021-01-03 09:00,2021-01-03 08:45,2021-01-03 09:15,Bondi,1.25,1.75,seen
      2021-01-03 09:00,2021-01-03 08:45,2021-01-03 09:15,Manly,2.75,3.25,seen
      2021-01-03 12:00,2021-01-03 11:45,2021-01-03 12:15,Avalon,,,hidden or absent
      2021-01-03 12:00,2021-01-03 11:45,2021-01-03 12:15,Bondi,0.75,1.25,partly hidden
      2021-01-03 12:00,2021-01-03 11:45,2021-01-03 12:15,Manly,2.25,2.75,partly hidden
      2021-01-03 15:00,2021-01-03 14:45,2021-01-03 15:15,Bondi,,,absent
      2021-01-03 15:00,2021-01-03 14:45,2021-01-03 15:15,Manly,,,absent

      """
    expect result.exit_code == 0
    expect result.stderr == ""
  })
}

test "labels are dated by a weekday, a year or themselves" with scenarios {
  with_tool(() => {
    write_file(
      "a.txt",
      """
        Week of Monday 4 January 2021

           3m |
              |
           2m |     *           *
              |
           1m |                             *
              |
           0m +-----+-----------+-----------+----
                   Mon         Tue         Wed
        Key: * Bells Beach
        """,
    )
    write_file(
      "b.txt",
      """
        Torquay, January 2021

        300cm |
              |                             *
        200cm |
              |     *
        100cm |                 *
              |
          0cm +-----+-----------+-----------+----
                  4 Jan       5 Jan       6 Jan
        Key: * Jan Juc
        """,
    )
    write_file(
      "c.txt",
      """
        Report of 9 May 2023

           3m |     *
              |
           2m |
              |                             *
           1m |
              |
           0m +-----+-----------------------+----
               2021-01-05              2021-01-06
        Key: * Anglesea
        """,
    )

    result = run_command("--archive --csv bigger a.txt b.txt c.txt")
    expect result.stdout == """
      time,from,to,bigger,bigger_low,bigger_high,smaller,smaller_low,smaller_high
      2021-01-05 00:00,2021-01-04 23:00,2021-01-05 01:00,Anglesea,2.75,3.25,Bells Beach,1.75,2.25
      2021-01-05 00:00,2021-01-04 23:00,2021-01-05 01:00,Anglesea,2.75,3.25,Jan Juc,0.75,1.25
      2021-01-05 00:00,2021-01-04 23:00,2021-01-05 01:00,Bells Beach,1.75,2.25,Jan Juc,0.75,1.25
      2021-01-06 00:00,2021-01-05 23:00,2021-01-06 01:00,Jan Juc,2.25,2.75,Anglesea,1.25,1.75
      2021-01-06 00:00,2021-01-05 23:00,2021-01-06 01:00,Jan Juc,2.25,2.75,Bells Beach,0.75,1.25

      """
    expect result.exit_code == 0
    expect result.stderr == ""
  })
}

test "plots that can't be dated are left out" with scenarios {
  with_tool(() => {
    write_file(
      "plots.txt",
      """
        Bondi, 3-4 January 2021

           2m |     *     *
              |
           1m |
              |
           0m +-----+-----+----
                  06:00 09:00
        Key: * Bondi


        Week ending 10 January 2021

           2m |     *     *
              |
           1m |
              |
           0m +-----+-----+----
                   Mon   Tue
        Key: * Manly


        13th Beach, January 4, 2021

           2m |
              |           *
           1m |     *
              |
           0m +-----+-----+----
                  21:00 00:00
        Key: * 13th Beach


        Avoca, January 2021

           2m |     *           *
              |
           1m |
              |
           0m +-----+-----------+----
                 31 Dec       1 Jan
        Key: * Avoca


        Noosa, 4 January 2021

           2m |     *     *
              |
           1m |
              |
           0m +-----+-----+----
                    6    12
        Key: * Noosa


        Kirra today

           2m |     *     *
              |
           1m |
              |
           0m +-----+-----+----
                  06:00 09:00
        Key: * Kirra
        """,
    )

    result = run_command("--archive --csv ranges plots.txt")
    expect result.stdout == """
      time,from,to,beach,low,high,status
      2021-01-04 21:00,2021-01-04 20:45,2021-01-04 21:15,13th Beach,0.75,1.25,seen
      2021-01-05 00:00,2021-01-04 23:45,2021-01-05 00:15,13th Beach,1.25,1.75,seen

      """
    expect result.exit_code == 1
    expect result.stderr == """
      unplot: plots.txt, line 3: this plot can't be dated: its labels have no date, and its title doesn't have just one day, month and year
      unplot: plots.txt, line 14: this plot can't be dated: its first label's weekday isn't that of its title's date
      unplot: plots.txt, line 36: this plot can't be dated: its labels run into another year
      unplot: plots.txt, line 47: this plot can't be dated: its time labels are plain numbers
      unplot: plots.txt, line 58: this plot can't be dated: its labels have no date, and its title doesn't have just one day, month and year

      """
  })
}

test "a unit comes from the labels, the title or the option" with scenarios {
  with_tool(() => {
    write_file(
      "plots.txt",
      """
        Wave height (Feet), 3 January 2021

            4 |           *
              |     *
            2 |
              |
            0 +-----+-----+----
                  06:00 09:00
        Key: * Manly


        Wave height (NSW), 3 January 2021

          200 |
              |           *
          100 |     *
              |
            0 +-----+-----+----
                  06:00 09:00
        Key: * Bondi


        Wave height (ft), 3 January 2021

           2m |           *
              |
           1m |     *
              |
           0m +-----+-----+----
                  06:00 09:00
        Key: * Avoca


        Wave period, 3 January 2021

          16s |
              |           *
           8s |     *
              |
           0s +-----+-----+----
                  06:00 09:00
        Key: * Coogee
        """,
    )

    result = run_command("--archive --unit cm --csv ranges plots.txt")
    expect result.stdout == """
      time,from,to,beach,low,high,status
      2021-01-03 06:00,2021-01-03 05:45,2021-01-03 06:15,Avoca,0.75,1.25,seen
      2021-01-03 06:00,2021-01-03 05:45,2021-01-03 06:15,Bondi,0.75,1.25,seen
      2021-01-03 06:00,2021-01-03 05:45,2021-01-03 06:15,Manly,0.762,1.0668,seen
      2021-01-03 09:00,2021-01-03 08:45,2021-01-03 09:15,Avoca,1.75,2.25,seen
      2021-01-03 09:00,2021-01-03 08:45,2021-01-03 09:15,Bondi,1.25,1.75,seen
      2021-01-03 09:00,2021-01-03 08:45,2021-01-03 09:15,Manly,1.0668,1.3716,seen

      """
    expect result.exit_code == 1
    expect result.stderr == """
      unplot: plots.txt, line 36: this plot has no known unit: its heights are in "s", and not in m, cm or ft

      """
  })
}

test "columns are filed under whole hours" with scenarios {
  with_tool(() => {
    write_file(
      "a.txt",
      """
        Bondi, 3 January 2021

           3m |           *
              |        *
           2m |     *
              |
           1m |
              |
           0m +-----+-----+----
                  06:10 09:10
        Key: * Bondi
        """,
    )
    write_file(
      "b.txt",
      """
        Manly, 3 January 2021

           3m |
              |
           2m |
              |      *
           1m |     *     *
              |
           0m +-----+-----+----
                  05:45 08:45
        Key: * Manly
        """,
    )

    result = run_command("--archive --csv ranges a.txt b.txt")
    expect result.stdout == """
      time,from,to,beach,low,high,status
      2021-01-03 05:45,2021-01-03 05:30,2021-01-03 06:00,Manly,0.75,1.25,seen
      2021-01-03 06:00,2021-01-03 05:55,2021-01-03 06:25,Bondi,1.75,2.25,seen
      2021-01-03 06:15,2021-01-03 06:00,2021-01-03 06:30,Manly,1.25,1.75,seen
      2021-01-03 07:00,2021-01-03 06:30,2021-01-03 07:30,Manly,,,absent
      2021-01-03 07:40,2021-01-03 07:25,2021-01-03 07:55,Bondi,2.25,2.75,seen
      2021-01-03 08:00,2021-01-03 07:30,2021-01-03 08:30,Manly,,,absent
      2021-01-03 09:00,2021-01-03 08:30,2021-01-03 09:25,Bondi,2.75,3.25,seen
      2021-01-03 09:00,2021-01-03 08:30,2021-01-03 09:25,Manly,0.75,1.25,seen

      """
    expect result.exit_code == 0
    expect result.stderr == ""
  })
}

test "the title's year says whether there's a leap day" with scenarios {
  with_tool(() => {
    write_file(
      "a.txt",
      """
        Kirra, summer of 2020

           3m |             *
              |                 *
           2m |
              |         *
           1m |     *               *
              |
           0m +-----+---------------+----
                 27 Feb           2 Mar
        Key: * Kirra
        """,
    )
    write_file(
      "b.txt",
      """
        Noosa, 29 February 2020

           3m |
              |                             *
           2m |
              |
           1m |     *           *
              |
           0m +-----+-----------+-----------+----
                  00:00       12:00       00:00
        Key: * Noosa
        """,
    )

    result = run_command("--archive a.txt b.txt")
    expect result.stdout == """
      Definitely bigger:
      2020-02-29 00:00  Kirra over Noosa

      Beach  Against  Bigger  Smaller  Too close
      Kirra  Noosa    1       0        1

      """
    expect result.exit_code == 0
    expect result.stderr == ""
  })
}

test "plots that disagree are still joined, with a warning" with scenarios {
  with_tool(() => {
    write_file(
      "buoy.txt",
      """
        Sydney, 3 January 2021

           3m |     *     *
              |
           2m |     o
              |
           1m |           o
              |
           0m +-----+-----+----
                  06:00 09:00
        Key: * Bondi  o Manly
        """,
    )
    write_file(
      "forecast.txt",
      """
        Forecast for 3 Jan 2021

           3m |
              |           *
           2m |           x
              |
           1m |     *
              |
           0m +-----+-----+----
                  06:00 09:00
        Key: * BONDI  x Coogee
        """,
    )

    result = run_command("--archive buoy.txt forecast.txt")
    expect result.stdout == """
      Definitely bigger:
      2021-01-03 09:00  Bondi over Manly
      2021-01-03 09:00  Coogee over Manly

      Beach   Against  Bigger  Smaller  Too close
      Bondi   Coogee   0       0        1
      Bondi   Manly    1       0        1
      Coogee  Manly    1       0        0

      """
    expect result.exit_code == 0
    expect result.stderr == """
      unplot: buoy.txt, line 3: warning: plots disagree about Bondi at 2021-01-03 06:00: this one has it wholly above forecast.txt, line 3

      """
  })
}
