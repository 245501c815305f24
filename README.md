# unplot

Recovers wave heights from plots that were printed in characters. It finds each plot's axes and
legend, turns every mark into the range of heights that its cell could stand for, and lists the times
when one beach was definitely bigger than another.

    stet build -o tmp/unplot
    tmp/unplot samples/sydney.txt

That file holds:

    Sydney wave heights, 3 January 2021

    3.0m |                          * Bondi
         |        *                 o Manly
    2.0m |  *           *
         |  o                       o
    1.0m |        o
         |                          *
    0.0m +--+-----+-----+-----+-----+--------
          06:00 09:00 12:00 15:00 18:00

The command prints:

    samples/sydney.txt, line 3: Sydney wave heights, 3 January 2021
    Heights are in m, on a linear scale.

    Time   From   To     Bondi             Manly
    06:00  05:45  06:15  1.75 to 2.25      1.25 to 1.75
    09:00  08:45  09:15  2.25 to 2.75      0.75 to 1.25
    12:00  11:45  12:15  1.75 to 2.25      missing (hidden or absent)
    15:00  14:45  15:15  missing (absent)  missing (absent)
    18:00  17:45  18:15  0.25 to 0.75      1.25 to 1.75

    Definitely bigger:
    09:00  Bondi over Manly
    18:00  Manly over Bondi

At 06:00 the two ranges touch, so neither beach is called bigger. `From` and `To` are the times that
the column could stand for.

## Options

    tmp/unplot --csv ranges samples/*.txt    # a row for each mark and each missing value
    tmp/unplot --csv bigger samples/*.txt    # a row for each time that one beach beat another
    tmp/unplot --cautious < samples/victoria.txt

A file may hold many plots, one under another. With no file, standard input is read.

If an axis's labels are spaced exactly, each is taken to be in the middle of its row or column. Use
`--cautious` if that may not be so, as when the plotter rounded down, or the axis doesn't end on a
label. The ranges then cover every scale that has each label anywhere in its cell. Labels that
aren't spaced exactly are always treated that way.

A plot whose labels fit no scale, or whose legend is missing or unclear, is reported on standard
error and gives no numbers. The other plots are still read. The exit code is 1 if that happened or a
file has no plot, 2 for a wrong option or a file that can't be read as UTF-8, and 3 if output was
lost. Anything in a plot that was skipped but might be data gets a warning, and the code stays 0.

## The plots that it reads

- **Axes** are unbroken lines of `|`, `-` and `+` or of box-drawing characters, as an L or a box.
  Marks may be printed on them, in any row. A box may have ticks inside it, such as `|-+`.
- **Heights** are numbers on the left, such as `1.5` or `6 ft`, that rise up the page on a linear or a
  logarithmic scale.
- **Times** are under the plot, on a linear scale: `12`, `06:00`, `0600`, `6am`, `Mon`, `Mon 06:00`,
  `3 Jan`, `3/1/2024`, `2024-01-03` or `Jan 2024`.
- **The legend** is above, below, inside or to the right: `* Bondi`, `* = Bondi`, `Bondi *`,
  `Bondi (*)`, `--*-- Bondi` and the like. A heading of `Key` or `Legend` helps to tell it from a
  footnote.

### When something touches the legend

A plot can't always show where a legend's sample ends, so one rule decides. When a mark or a line
touches a sample, the sample is the part that lines up with an untouched sample of the same legend,
in the same columns of another row.

    Bondi    A        Bondi    A        Bondi    AB
    Manly    BA       Manly   AB        Manly    BA

A mark beyond the sample is a reading, as the A is on the left. A mark between the name and the sample
is skipped with a warning, as in the middle. If that doesn't settle which symbol is the beach's, as
on the right or in a legend of one row, the plot is refused with a message about its legend.

Some marks look just like part of a legend, and are then lost:

- Three or more of a sign or a small letter, such as `***` or `ooo`, may be how the legend shows a
  line, and so are all sample. There's a warning if they're off center from another beach's single
  symbol. Any symbol that's repeated alike in every row is all sample too.
- A small letter that touches only a name, or a digit one blank after it, may be kept in the name,
  as in "Lennox" and "Reef 2".

### When something covers a name

A mark or a line may be printed over a name in a legend that's inside its plot. If what's left can't
be a name, as with `Ma*ly`, `#anly`, `Ma2ly` and `ManBy`, the plot is refused with a message about
its legend. If too little is left to be read as a name, that beach is left out, with a warning.

If it could be a real name, it's kept as it reads, with a warning that it may be wrong. That's so for
`MaAly`, which is spelled like `NorthBondi`, and for `Man##`, where the line may only touch the end.
A mark inside such a name is lost. A letter that's cut off from its name is read as a mark if it's a
symbol too, as the B of `BAndi` is.

Some covered names look just like whole ones, and get no warning:

- A letter that suits its place, as in `Manoy`, `Banly` or `MABLY`.
- A name that's cut to end where the longest other one does, before their samples, or by a single
  dot or `|`.
- A name of several words that loses a whole one, or all of one but a letter that's a symbol.
- A `-`, `.`, `_` or `/` between two letters, if the plot doesn't draw with it anywhere else.

NOTES.md has the finer rules.

## What's proved, and what's tested

Proved, for every input:

- On a linear scale, a cell's range holds every value that could have been put in that cell, by any
  rising scale that agrees with the ticks. Rounding a range for printing only widens it.
- Given the beaches' ranges at one time, a beach is called bigger exactly when all of its ranges lie
  above all of the other's. So if the real heights are in their ranges, the verdict is true. A
  missing or partly hidden value is never compared.
- Given the marks in a column, a beach's value is missing exactly when none has its symbol. Otherwise
  it has the range of each of its marks.
- Neither the symbol nor the name of a legend entry that was found is ever taken as a mark.

Only tested:

- Finding the axes, the ticks, the labels, the legend and the marks, parting a sample from what
  touches it, and giving each plot its own legend.
- Turning labels into ticks, that good labels are accepted and bad ones reported, and that ranges
  aren't needlessly wide.
- Logarithmic scales, labels that were cut to a few digits, the names of times, and the output.

One test draws plots from known heights in many styles, reads them back, and checks every range,
missing value and verdict. Others draw marks on the height axis, over the ticks and against the
legend, and expect just those marks back. The tests' plots were all drawn for them or for a bug
report, and none is from a real archive.
