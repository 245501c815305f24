// The owner's cases of labels, units and legends that are easy to misread, run through the real
// main.
import server/scenarios { run_command, write_file }
import ./main

fn with_tool(scene: fn()) { scenarios.run(main.main, autostart: false, scene) }

test "a height label with two numbers is refused" with scenarios {
  with_tool(() => {
    write_file(
      "both.txt",
      """
        Surf (m), 3 January 2021

        1.8m  6 |  *           o
                |        o
        0.9m  3 |  o     *
                |              *
        0.0m  0 +--+-----+-----+--
                 06:00 09:00 12:00
        Key: * = Bondi  o = Manly
        """,
    )

    write_file(
      "bands.txt",
      """
        Surf (m), 3 January 2021

        2 - 3 |  *           o
              |        o
        1 - 2 |  o     *
              |              *
        0 - 1 +--+-----+-----+--
               06:00 09:00 12:00
        Key: * = Bondi  o = Manly
        """,
    )

    write_file(
      "inches.txt",
      """
        Surf (m), 3 January 2021

        2 ft 6 in |  *           o
                  |        o
        2 ft 3 in |  o     *
                  |              *
        2 ft 0 in +--+-----+-----+--
                   06:00 09:00 12:00
        Key: * = Bondi  o = Manly
        """,
    )

    write_file(
      "good.txt",
      """
        Surf (m), 3 January 2021

        Hm0 2 |  *           o
              |        o
            1 |  o     *
              |              *
            0 +--+-----+-----+--
               06:00 09:00 12:00
        Key: * = Kirra  o = Noosa
        """,
    )

    result = run_command("--archive --csv ranges both.txt bands.txt inches.txt good.txt")
    expect result.stdout == """
      time,from,to,beach,low,high,status
      2021-01-03 06:00,2021-01-03 05:45,2021-01-03 06:15,Kirra,1.75,2.25,seen
      2021-01-03 06:00,2021-01-03 05:45,2021-01-03 06:15,Noosa,0.75,1.25,seen
      2021-01-03 09:00,2021-01-03 08:45,2021-01-03 09:15,Kirra,0.75,1.25,seen
      2021-01-03 09:00,2021-01-03 08:45,2021-01-03 09:15,Noosa,1.25,1.75,seen
      2021-01-03 12:00,2021-01-03 11:45,2021-01-03 12:15,Kirra,0.25,0.75,seen
      2021-01-03 12:00,2021-01-03 11:45,2021-01-03 12:15,Noosa,1.75,2.25,seen

      """
    expect result.exit_code == 1
    expect result.stderr.count("height label") == 3
  })
}
