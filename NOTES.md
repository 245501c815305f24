# Notes

## Rules that must always hold
README.md's limits and known faults say where the program still falls short of these.

1. The real height of the waves is inside the range as it's written, which in an archive is in metres.
   With `--places N`, each end of every range has exactly N decimal places.
2. A beach is called bigger only when its whole range lies above the other's, and every such time is
   listed. In an archive, those are the joined ranges. With `--places`, they're the ranges before
   it rounds them.
3. A hidden or absent symbol gives a missing value. It's never guessed, and never compared.
4. No tick, and no part of a legend or an axis, becomes a reading.
5. A plot whose height axis and labels show is either read or reported. If its tick labels fit no
   supported scale, it's reported and gives no numbers.
6. Every mark of a beach in the legend gets its range. One on the height axis is never part of a legend
   or other writing, and changes nothing in its plot but that reading and its verdicts. In an archive,
   it counts in filing like any other.
7. Every beach that's given is one that the legend names, read by its own symbol.
8. An archive's output is the same in whatever order the plots are given, and if any is given twice,
   unless they're joined in one file with no blank line between them.

## Other rules
Comparing:
- Without `--archive`, beaches are compared in pairs, within one column of one plot.
- A beach with several marks in a column gets a range for each. A beach that shows in a column is
  assumed to have no other mark hidden under another beach's.
- A legend's symbol for "both", "overlap", "Bondi & Manly" and the like isn't a beach, and gives
  nobody a height. If too few beaches are missing to explain it, those that show are "partly hidden".
  A symbol for "no data" or "missing" isn't a beach either, but hides nothing.
- A name that only starts like one of those, such as "Hidden Bay" or "All Day Bay", is a beach. A name
  in parts goes by its first, so "Missing - Buoy down" isn't one. "Bondi, Manly" is an overlap if the
  legend has both.
- A missing value is "absent" if its column is empty, and otherwise "hidden or absent".

Heights:
- A range isn't cut off at zero, and a mark in the top or bottom row isn't taken to be off the scale.
- Range ends are rounded outward, by at most a hundredth of the range, or to six places.
  Marks that read the same once `--places` has rounded them again are still each listed.
- If rounded labels fit both kinds of scale, the ranges cover both. Such ranges may be a little wider
  than they strictly need to be.
- Labels such as 2.00, 2.33 and 2.67 count as exactly spaced if a row is at least five of their last
  digit. The ranges are widened by half of that digit, and cover a logarithmic scale too if one fits.
  Shortened labels that come out spaced exactly can't be told from whole ones, and aren't widened.
- A plot is refused if its labels have more than six places or different units, or if it has a second
  scale. Numbers on the right wall are one unless they repeat the left's, in the same unit.
- A plot is refused if its height axis has a gap. A gap shows by a higher label above it, or by a `|`
  just over one blank row, unless that's the end of something that looks like a plot.

Times:
- A time is listed if it has a mark or a label, or if evenly spaced marks skip it.
- A two-digit year is from 1969 to 2068. A day with no time means its start, and a month means its
  first day.
- A label that leaves out its day or year means the first such time after the label before it. Dates
  with no year have a 29 February only if the labels name it or fit better with it.
- A clock label with no am or pm under it is the next such time on a 12-hour clock, or the last before
  the first label that has one. Under a 24-hour clock, am and pm are ignored.
- A date under a clock label has a day and a month. It's in a caption if a word other than "Date" or
  "Day" is one blank away, and it's ignored if another label names only a weekday.
- A label with no tick may be anywhere over its own text, which widens `From` and `To`. So may one
  that isn't centered on a lone tick, if a corner or a mark on the axis could hide another over it.

Archives:
- A title's year has four digits, and "2020-21" is two years. The same year, date or unit twice is one.
- In a title, a date that's all numbers has the same sign between each, so "2021, 2-3 ft" isn't one.
  A number before the date counts wherever it is, as the 06 of "06:00" does, unless a letter touches it.
- Labels such as `29 Feb` that fit no scale in the title's year can't be dated.
- A unit just after a number isn't the plot's even in a title's brackets, as in "(buoy in 80 m of water)",
  and "m." there is an initial unless it comes last. The m of "a.m.", "I'm" or "m/s" is never a unit.
- A remark after a beach's name, as in "Bondi (m)" or "Bondi, in feet", can rule out `--unit` too.
- The block of text above a plot never has the axes or the labels of the plot before. It has that
  plot's legend only if the block runs on from it, with no blank line. Over a plot with no title, a
  footnote of the plot before looks just like a title that runs on, and so can rule out `--unit`.
- A plot with no date and no unit is reported for both. One that's left out still gets its warnings.
- Names are put in order by character code, once A to Z are made small.
- Marks that are partly hidden can disagree too. The warning names the plot whose range starts highest
  and the one whose range ends lowest, and of several such, the first by file name and line.
- Problems with single plots are reported in the order that the plots are given.

Axes and ticks:
- A time axis that shows fewer than three dashes is known by the time labels under it.
- Plots that are stacked with no blank line between them are told apart. A digit on the axis just
  under a grid line is a mark if the box's wall is in its row, or if evenly spaced heights carry on
  past it and its row has nothing else like a time. Otherwise it's another plot's time label.
- In an open plot's top row, a symbol with no height label and with other writing after it is the
  start of a title, unless that writing is the legend.
- A tick is still a tick when a mark or a line covers the axis or the dash beside it, on either side
  of a box. It gives no reading and no warning.
- In a box with time ticks inside, a `+` just inside the top or bottom is a tick if anything is
  printed opposite it. So is the only `+` over a time label, if a blank in the legend is opposite.
- Where a tick could be, a `+` is a legend's symbol if it and its name line up with another entry's.

Legends:
- Each plot needs its own legend. One that could be either of two plots' is given to neither.
- Something that looks like a plot but can't be read keeps its own legend too. If there's one too
  few to go round, it's the one that goes without, unless blank lines set the legend nearer to it.
- In "Sydney: * Bondi", the first name is a caption. In "Bondi: * estimated", it's the beach, since a
  lone remark in small letters isn't a name.
- A heading such as "Key" never starts a name, so "Key A Bondi" is the entry for A. Nor is one such as
  "Legend for June" a part of one.
- A name has at least two different letters or digits, and two blanks end it.
  Inside a plot, so does a lone symbol of the legend's after a dash or a comma.
- A notice that starts with its copyright sign gets no warning, and a line with only that is no
  title. One notice doesn't make a beach of another.
- A symbol is one character, and can't be a dash or a `|`. A `+` on an axis is a tick, even if `+` is
  a symbol.
- A sample on a line that another line or a mark crosses has the symbol that lines up with an
  untouched sample's.
- A mark that's inside a sample, or on the end of a name, is skipped with a warning. A mark in its own
  beach's sample only gets one if the symbol then shows more than once, though not in every cell. The
  sample also has to be on a line like `###B###`, or be lopsided like no other, or have its symbol in
  more places than another that's drawn like it.
- In "Beach A - A", the first A is the name's. A dashed line that runs on past "* - - *" is a grid.
- Only a name inside the plot is checked for being covered. A capital after "Mc" or "Mac", and the
  digit of "1st" or "2nd", are the name's own. A sample that touches its name is taken to cover it,
  and the plot is refused, if the other rows' samples stand apart from their names in other columns.
- A name of two characters may touch its own sample, if that's one symbol or another sample touches
  its name too. A lone stop or wall may touch it as well.
- A dot, comma, colon or bracket just beyond a sample doesn't count as touching it.
- Other writing in a plot is skipped with a warning, along with any symbol within four columns of it,
  since it may be a legend too. That goes for writing just beyond the end of an open plot as well.
- Dots, colons, commas and lines that the legend doesn't name are taken for a grid, with no warning.
