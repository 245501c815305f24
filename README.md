# unplot

Surfers have saved years of wave-height plots that were printed in characters, without the numbers
behind them. `unplot` gets back what those plots can show. It turns every mark into the range of heights
that its cell could stand for, and lists the times when one beach was definitely bigger than another.

## Running it

From the top of this project, build the command and give it a file:

    stet build -o tmp/unplot
    tmp/unplot samples/sydney.txt

That file holds:

    Sydney wave heights, 3 January 2021

    3.0m |                          * Bondi
         |        *                 o Manly
    2.0m |  *           *
         |  o                       o
    1.0m |        o
         |                          *
    0.0m +--+-----+-----+-----+-----+--------
          06:00 09:00 12:00 15:00 18:00

The command prints:

    samples/sydney.txt, line 3: Sydney wave heights, 3 January 2021
    Heights are in m, on a linear scale.

    Time   From   To     Bondi             Manly
    06:00  05:45  06:15  1.75 to 2.25      1.25 to 1.75
    09:00  08:45  09:15  2.25 to 2.75      0.75 to 1.25
    12:00  11:45  12:15  1.75 to 2.25      missing (hidden or absent)
    15:00  14:45  15:15  missing (absent)  missing (absent)
    18:00  17:45  18:15  0.25 to 0.75      1.25 to 1.75

    Definitely bigger:
    09:00  Bondi over Manly
    18:00  Manly over Bondi

One beach is called bigger only when its whole range lies above the other's. At 06:00 the two ranges
touch, so neither is. `From` and `To` are the times that the column could stand for.

You can name several files, and a file may hold many plots, one under another. With no file, standard
input is read. `--csv` writes the results for a spreadsheet, `--places` sets their decimal places, and
`--cautious` widens the ranges for a plotter that may not have centered its labels. `--archive` joins
all the plots into one record in metres, so that beaches in different plots are compared too.

## What's proved, and what's only tested

The arithmetic of linear height scales and the comparing of beaches are proved. Making out what's on
the page is only tested, and much of it is a guess. So a beach can get the wrong name or symbol, and a
reading the wrong time or unit, sometimes with no warning. "Limits" and "Known faults" say when.

### Proved

The proofs start from a plot's axes, labels and legend as they were found, and stop before the output
is put together. They hold for every input, in any run that finishes.

- **A range holds the real height.** On a scale that's reported as linear, each row's range holds every
  height that the plotter could have put in that row. That assumes that each label is exactly in the
  middle of its row, which labels such as 2.00, 2.33 and 2.67 can't be. With `--cautious`, or when the
  report says that the ranges allow for it, a label may be anywhere in its row.
- **A verdict follows from the ranges.** At one time, a beach is called bigger exactly when all of its
  ranges lie above all of the other's. So if the real heights are in their ranges, the verdict is true.
  A missing or partly hidden value is never compared.
- **A plot gives numbers only if both of its axes were given a scale,** and one that's refused has a
  reason. Some linear scale really fits its time labels. The same goes for height labels that are taken
  as linear and rounded into rows.
- **Good labels are given a scale.** The step that fits one accepts two or more rising labels if a linear
  scale has each in the middle of its own row or column. It accepts rounded labels too, if the first and
  last aren't neighbors and more than one slope fits them.
- **The beaches are the legend's.** Each has the name and the symbol of one entry that was found in the
  legend, and no two in a plot share either. Each such entry gives a beach, unless it's taken for an
  overlap or for missing data, or its symbol is drawn like the axes.
- **The marks are the legend's symbols within the axes.** Each of those is a mark, unless it was found to
  be a tick, or after an arrowhead, or in the legend or in or beside other writing. Each mark is printed
  where it's said to be, and none is in a cell that was found to be a tick, an arrowhead or its caption,
  or a name or a symbol in the legend.
- **Each beach gets the ranges of its own marks, and no others.** Each column with a mark is listed as a
  time, and a beach's value is missing there just when it has no mark in that column.
- **Rounding loses no height.** With `--places N`, a range's two figures cover it, and each end moves out
  by less than one in the last place. Each figure has exactly N decimal places, with a digit before the
  point or, for 0, no point, and no minus sign if it's zero.

These are proved for `--archive`:

- **Changing to metres loses no height.** Given a plot's unit, a range still holds every height that it
  did, and each end moves out by less than a millionth of a metre.
- **A column is filed under the hour or time that "Joining" says,** given each column's `Time`, `From`
  and `To`, and which columns have a range.
- **Joining loses no height.** Given what's filed under one time, each beach gets the narrowest range
  that covers its own marks, and the status that "Joining" says. So if the real height is in any of those
  marks' ranges, it's in the joined one. The order of those readings, and any repeats, make no difference.
- **Plots that disagree are found.** Given each plot's range for one beach at one time, a disagreement
  is found exactly when one lies wholly above another, and it names two plots for which that's so.

### Only tested

- Finding the axes, the ticks, an arrowhead, the labels, a second scale, the legend and other writing is
  only tested. So is giving each plot its own legend.
- Reading a legend is only tested. That covers parting a symbol from what touches it, telling where a
  name ends or that it's covered, and telling a beach from "both" or from a copyright notice.
- Reading a label as a number or a time, with what's under it, is only tested, as is refusing one with
  two numbers.
- It's only tested that a plot which can't be read is reported, and that a good one isn't refused.
- Logarithmic scales and labels that were cut to a few digits are only tested, both for when they fit
  and for their ranges.
- It's only tested that ranges aren't needlessly wide, and which values are partly hidden, hidden or absent.
- The names of times, `From` and `To`, the warnings and the output are only tested. That includes that
  `--places` reaches every height, and changes nothing else.
- In an archive, dating a plot, finding its unit, and that each reading is turned into metres and kept
  under its own beach, plot and time are only tested. So are `from` and `to`, matching and spelling
  names, the order of the rows and the tally, and therefore that the output as a whole is the same in
  any order of the plots, and if one is repeated.

One test draws plots from known heights in many styles, reads them back, and checks every range,
missing value and verdict. Others draw marks on the height axis, over the ticks and against the
legend, and expect just those marks back. Four print marks and lines over the legend's names. More
vary a legend's wording, cover the time axis, put gaps, scales and notes at a plot's edges, and put
damaged plots among good ones. One draws archives, shuffles and repeats their plots, and checks all
three outputs against a slow model, with and without `--places`. The tests' plots were all drawn for
them or for a bug report, and none is from a real archive.

## Options

    tmp/unplot --csv ranges samples/*.txt    # a row for each mark and each missing value
    tmp/unplot --csv bigger samples/*.txt    # a row for each time that one beach beat another
    tmp/unplot --places 1 samples/*.txt      # write every height with one decimal place
    tmp/unplot --cautious < samples/victoria.txt
    tmp/unplot --archive --unit m samples/*.txt    # compare beaches across all the plots

If an axis's labels are spaced exactly, each is taken to be in the middle of its row or column. Use
`--cautious` if that may not be so, as when the plotter rounded down, or the axis doesn't end on a
label. The ranges then cover every scale that has each label anywhere in its cell. Labels that
aren't spaced exactly are always treated that way.

`--places N`, from 0 to 6, writes every height in the tables and in both CSV lists with exactly N
decimal places, in the plot's own unit, or in metres in an archive. A range's low end is rounded down
and its high end up, so that it still holds the real height. So 1.75 to 2.25 reads `1.750 to 2.250`
with three places, `1.7 to 2.3` with one and `1 to 3` with none. Nothing else changes. Beaches are
compared before the rounding, so one may be called bigger though their figures touch or overlap.

## Refusals, warnings and exit codes

A plot whose labels fit no scale, or whose legend is missing or unclear, is reported on standard
error and gives no numbers. The other plots are still read. The exit code is 1 if that happened or a
file has no plot, 2 for a wrong option or a file that can't be read as UTF-8, and 3 if output was
lost. Anything in a plot that was skipped but might be data gets a warning, and the code stays 0.

Something that "looks like a plot" but can't be read is reported too, once, at its top line, and the
code is 1. It may be cut off, or have a height axis of `:` or `!`. It's known by an upright run of
`|`, `:`, `!`, `+` or box-drawing characters, with two or more heights just left of it that fall down
the page more often than they rise. A colon between digits doesn't count, and a mark within the run
doesn't break it.

A symbol just above a plot, or to the right of it, is skipped with a warning.

## The plots that it reads

### Axes and labels

- **Axes** are unbroken lines of `|`, `-` and `+` or of box-drawing characters, as an L or a box.
  Marks may be printed on them, in any row or column. A box may have ticks inside it, such as `|-+`.
  A `>` after the time axis's last dash is an arrowhead, unless the legend names `>`, and nothing
  after it in its row is a mark. A tick or a mark may come just before it.
- **Heights** are numbers on the left, such as `1.5` or `6 ft`, that rise up the page on a linear or a
  logarithmic scale. Words may come before a label, as in `Hm0 2`, but another number refuses the
  plot, as in `1.8m  6`, `2 - 3` and `2 ft 6 in`. Digits that follow a letter, as in `H1/3`, are part
  of a word.
- **Times** are under the plot, on a linear scale: `12`, `06:00`, `0600`, `6am`, `Mon`, `Mon 06:00`,
  `3 Jan`, `3/1/2024`, `2024-01-03` or `Jan 2024`. Labels of four digits are times of day if one
  starts with 0, or if each is a valid time up to 2400 and they aren't all from 1900 to 2099. The same
  goes for four digits beside, over or under a day, so `3 Jan 1000` is at 10:00.
- **A second row** of time labels may have something under each label, or a date, `am` or `p.m.` under
  only some. One that's under just one clock label is that label's, and labels with none count on or
  back from it. A row of only ordinals, such as `3rd 5th 7th`, refuses the plot, and so does an `am` or
  `pm` in the labels' own row that joins none. Other captions are ignored.

### Legends

- **The legend** is above, below, inside or to the right: `* Bondi`, `* = Bondi`, `Bondi *`,
  `Bondi (*)`, `--*-- Bondi` and the like. Each entry has a name and a *sample*, which is its symbol as
  the legend draws it. A heading of `Key` or `Legend` helps to tell it from a footnote.
- **A name** may have a lone capital or digit between two words, as in `* Reef 2 North`. It starts
  another entry only if it's drawn as a mark, or it and the entry's symbol are both capitals or both
  digits.
- **A name of several parts** is kept whole: `Narrabeen - North`, `Bondi (N)`, `Main Beach, QLD`,
  `Main Beach [QLD]` or `Reef #2`. A last part that starts with a small letter is a remark, so
  `Bondi (m)` and `Bondi, estimated` are Bondi, though a word in round brackets stays, as in
  `Bondi (ft)`. A part that could be a symbol is one if the legend needs it for a mark, or it's written
  like another entry's, as in `Bondi (A)  Manly (B)`.
- **A copyright notice** is ignored. That's an entry whose symbol is written `(c)`, `(C)` or `©`,
  unless that symbol is drawn in the plot or another entry's is in round or square brackets. Other
  beaches with no marks stay.

### When something touches the legend

A plot can't always show where a legend's sample ends, so one rule decides. When a mark or a line
touches a sample, the sample is the part that lines up with an untouched sample of the same legend,
in the same columns of another row.

    Bondi    A        Bondi    A        Bondi    AB
    Manly    BA       Manly   AB        Manly    BA

A mark beyond the sample is a reading, as the A is on the left. A mark between the name and the sample
is skipped with a warning, as in the middle. If that doesn't settle which symbol is the beach's, as
on the right or in a legend of one row, the plot is refused with a message about its legend.

### When something covers a name

A mark or a line may be printed over a name in a legend that's inside its plot. If what's left can't
be a name, as with `Ma*ly`, `#anly`, `Ma2ly` and `ManBy`, the plot is refused with a message about
its legend. Two more rules refuse it when very little is left:

- A line or a mark touches a name of only two characters, as in `A*****Ai`.
- A symbol that the legend doesn't name is in its samples' column, in the row just above or below an
  entry, and is drawn elsewhere in the plot, as the A of `B####    A` may be. Ticks, grids and the
  legend's own lines don't count.

If it could be a real name, it's kept as it reads, with a warning that it may be wrong. That's so for
`MaAly`, which is spelled like `NorthBondi`, and for `Man##`, where the line may only touch the end.

## Archives

Saved plots often hold one beach each. `--archive` reads every plot as above, joins them into one
record in metres, and compares the beaches in that. With `--unit m`, the two samples give:

    Definitely bigger:
    2019-06-02 10:00  Bells Beach over Jan Juc
    ...
    2021-01-03 18:00  Manly over Bondi

    Beach        Against  Bigger  Smaller  Too close
    Bells Beach  Jan Juc  6       0        4
    Bondi        Manly    1       1        1

The tally counts the times when both beaches were seen. `--csv ranges` and `--csv bigger` give the
joined rows, with no file, line, title or unit. Rows go by time, then by name in small letters. The
output is the same in whatever order the plots are given, and if any is given twice.

A plot that "can't be dated" or has "no known unit" is reported by file and line and left out. The
others are still joined, and the exit code is 1.

### Dates

A plot's title is the longest line in the four above it.

- Labels with a year date themselves.
- Labels like `3 Jan` take the title's year, if it has just one from 1900 to 2099 and they don't run
  into another. Their scale is fitted in that year, leap or not.
- Clock labels with a date under any of them are dated by it, in the same ways. If only some have one,
  they may run into another year too, so long as the title's date is one of their days.
- Other clock and weekday labels need a title with just one day, month and year, written as a label may be.
  That's the first label's day. Its weekday has to agree, and so does one just before the title's
  date. No number of one or two digits may come before the date, as in "3-4 January 2021", though
  "13th" may.
- No other plot can be dated, including one that's labeled with plain numbers.

### Units

A plot's unit is its labels', else the one in round brackets in its title, else that of `--unit m`,
`cm` or `ft`, which is a wrong option without `--archive`. The known units are m, metres, meters, cm,
ft and feet, in any case. A plot that's left with an unknown unit, two different ones or none has no
known unit. Ranges become metres, rounded outward to six places, before they're compared.

Other words in the brackets are ignored, so "(Hm0 ft)", "(H1/3 ft)" and "(ft.)" are all feet.

A plot that would take `--unit` has no known unit if a different one is a word in its title, its
beaches' names or the nearest block of text in the four lines above it. The known units and "inches"
count, but not just after a number, nor as a legend's symbol.

### Joining

A column with just one whole hour between its `From` and `To`, ends included, is filed under that
hour, unless another column of its plot has a range and spans the hour too. Otherwise it's filed under
its `Time`. Columns that are filed under the same date and time join, and `from` and `to` cover them all.

Names that differ only in the case of A to Z are one beach, shown by the spelling that's last by
character code. At each time, a beach gets the narrowest range that covers all its marks. Its status is
the first of these that any column gives it: partly hidden, seen, hidden or absent, absent. Only
beaches that are seen are compared. If one plot's marks for a beach lie wholly above another's, there's
one warning for that beach and time that the plots "disagree", and the range covers both.

## Limits

Many of those rules are guesses, since a plot can't always show what was meant. This is where they
go wrong.

### Finding plots and marks

- A table of falling numbers is reported as a plot that can't be read, and a plot that shows fewer than
  two heights beside its axis may not be. Two that are side by side get one report.
- Marks that are well outside the axes, such as under the time labels or two or more rows above the
  top, may go unreported.
- Only `>` is known as an arrowhead, so the x of `──→x` is read as a mark if x is a symbol.

### Reading labels

- The height labels `10-day 2` and `H(1/3) 2` are refused, and `max1.8m 6` is read as 6.
- An evening's `1900 1930 2000` stays numbers, and the years `1800 1810 1820` become times.
  `3 Jan 1900` and `3 Jan 2000` by themselves are a century apart.
- The day comes before the month, so 3/1/2021 is always in January. The weekday of a label such as
  `Mon 3 Jan` isn't checked.
- Weekdays under only some labels are ignored. So `18:00 00:00 06:00` over `Sat Sun` starts on the
  title's day, even if that's the Sunday.
- The times may be wrong where other captions under the labels are ignored, as are `Issued 2 Jan`,
  `2nd Jan`, and what's under two labels or none. But any lone date there counts, even the next plot's
  title.

### Reading names

- `1 Reef 2 North` is cut to "Reef", and `* Bondi X Manly` is one beach if X has no marks.
- `Sydney - Bondi *` and `* Bondi, Manly` are each one name.
- `Narrabeen - north` is cut to Narrabeen, since its last part is taken for a remark. So it and
  `Narrabeen - south` are one beach in an archive.
- `Narrabeen: North` and `Byron, 7 Mile` are cut too, and so is `Bondi (N) *` if N is also drawn.
- A beach with no marks is left out if it's written like a copyright notice, and a notice in a legend
  such as `(*) Bondi` is taken for a beach.

### Marks that look like the legend

Some marks look just like part of a legend, and are then lost:

- Three or more of a sign or a small letter, such as `***` or `ooo`, may be how the legend shows a
  line, and so are all sample. There's a warning if they're off center from another beach's single
  symbol. Any symbol that's repeated alike in every row is all sample too.
- A line may cover a sample's own symbol while a mark of the same beach shows elsewhere in the sample.
  In `Manly ##B####` under `Bondi ***A***`, that B is taken for the sample's, with no warning.
- A symbol that's repeated across dashes, as in `* - *`, `* -- *` and `* - - *`, is one sample, with no
  warning. Across dots or two blanks it isn't, so the far `*` of `* . * Bondi` is read as a mark.
- If the legend is elsewhere, symbols that line up far before their own beaches' names, as in
  `*     Bondi` over `o     Manly`, are taken for a copy of it, and skipped with a warning. A lone one
  that's more than four columns from its name is read as a mark, and so is one before other words.
- A small letter that touches only a name, or a digit one blank after it, may be kept in the name,
  as in "Lennox" and "Reef 2".

### Covered names

A good plot is refused if something touches a real name of two characters, or if an unnamed mark only
happens to be just above or below the samples.

If a covered beach has no marks, or a blank row parts its entry from the others, the plot may be read
without it, with a warning. A lone letter of its name is then read as a mark if it's a symbol too. So
is one that a line parts from a longer piece, as in `B#### Beach`.

A mark inside a name that's kept is lost. So is one that may be the name's first letter, as the B of
`BAndi` and the A of `ABondi` may be.

Some covered names look just like whole ones, and get no warning:

- A letter that suits its place, as in `Manoy`, `Banly` or `MABLY`.
- A name that's cut to end where the longest other one does, before their samples, or by a single
  dot or `|`.
- A name of several words that loses a whole one, or all of one but a letter that's a symbol.
- A `-`, `.`, `_` or `/` between two letters, if the plot doesn't draw with it anywhere else.

### Dating plots

A wrong date compares one day's waves with another's.

- A date on a line other than the title is missed, and a unit there can only rule out `--unit`.
- A title that comes straight after the plot before, and has a blank line under it, is taken for that
  plot's footnote. `cat` can do that, and the order then matters, so give files by name or put a blank
  line between plots.
- The title's words aren't understood. "Issued 3 January 2021" dates tomorrow's forecast to the 3rd,
  and "Week ending 10 January 2021" starts a plot on the 10th unless a weekday disagrees. "Buoy 2001"
  gives a year, and "Reef 2 Jan 2021" a day.
- There are no time zones and no daylight saving, so all of the plots have to keep the same clock.
- Some good titles are refused, such as "3rd January 2021", "3.1.2021", "Reef 2, 3 January 2021" and
  "Surf (H1/3 ft), 3 January 2021".

### Finding units

- "Tide in feet" leaves out a plot that's in metres, and "M. Smith" one that's in feet.
- `--unit` is still trusted over "foot", "(in)", "yards" and "January 2021 ft", and over a unit that's
  anywhere else, such as in a footnote or beside the height axis. The heights are then false.

### Joining plots

- Readings that join may have been taken nearly two hours apart, or much more if their columns are
  wide. A day's figure joins a reading at midnight. `from` and `to` show how far apart they may be.
- Readings that are close may not join. Those at 06:20 and 06:25 don't, unless both columns span 06:00,
  and a day's figure isn't compared with the other hours of its day.
- "Bondi" and "Bondi Beach" are two beaches, and two places that are both called "Main Beach" are one.
- A forecast is joined with a measurement like any other plot, as is another way to measure a wave.

### Speed

Very wide plots may be slow, since the time grows with the square of the width. A year of hours in
one plot takes under a second, and ten years may take a minute. An archive of ten years of daily plots
of five beaches, with a mark every half hour, takes a few seconds and half a gigabyte.

## Known faults

Most of these give no warning.

- When `+` is a symbol, a box's inner ticks may be read as marks, such as `|+` or those with none opposite.
- A footnote such as `Saved on 9 March 2022` may be taken for the next plot's title if it's the longer
  of the two, even with a blank line between. It then dates that plot or stops it from being dated, and
  the order of the plots matters.
- A footnote such as `Rating: ***` may replace the legend `* Bondi`, so that "Rating" gets Bondi's heights.
- A title next to the legend may become a beach. `Surf (m), 3 January 2021` just over `Bondi *  Manly o`
  gives a third beach, "Surf", and the plot has no title.
- `* => Bondi  o => Manly` gives Bondi Manly's heights.
- "and", "vs" and "for" are kept in a name, so `Bondi (*) and Manly (o)` has a beach called "and Manly".
- Some beaches are left out: `7 Mile Beach`, `Both Ways`, the `- Manly` that's drawn with dashes, the
  Manly of `1 Bondi  2 Manly` if it has no marks, and one on the right that's level with a grid line or
  a box's top. `N. Narrabeen` may refuse the plot.
- A mark on a grid line may be lost if a legend on the right is level with it, as in
  `|..*......   Bondi *`.
- `o = no report` and `o = off scale` become beaches, and can win verdicts. So does a word for an overlap
  that the program doesn't know, as in `# shared`.
- A plot's top row may be lost if letter marks start on its height axis, as in `2 ACBA`. A mark that's
  drawn as `^` is lost at the top of that axis.
- An axis with only two labels is read as linear, even if the title says "log scale". A top label of
  `2+` or `> 2` is read as 2.
- Times with the newest on the left are read as running forward, so `12:00 09:00 06:00` covers three days.
- The label `Jan-21` is the 21st, and the season `2009-10` is October.
- In a title, `3 Jan 0600` is in the year 600, `Swell 10-12-15 s` is a date, and
  `Sat 2nd - 3 January 2021` starts on the 3rd.
- A double-spaced plot after a good one is neither read nor reported.

## Working on it

NOTES.md has the rules that must always hold, and the smallest ones that aren't here. src/plot.stet
reads one plot from start to finish, and the top of src/legend/legend.stet says how a legend is found.
Each subject's tests are in its own .tests file, and their shared helpers are in src/command.tests,
src/read_back.tests and src/legend/legend_plots.tests. Check a change with `stet prove --thorough` and
then `stet test --thorough --scripts`.
