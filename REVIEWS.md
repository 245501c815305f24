# Reviews

Bugs 1 and 3 of the first review, and 1, 3 and 5 of the second, have since been fixed, and `--unit` now
gives way to a different unit. README.md lists the faults that remain.

## 7 January 2027, at a2cd871

### What was tried
- 1,500 plots drawn from known heights and times, in mixed sizes, units, labels and legends, with
  `--archive --cautious`, half of them with `--places`. In the 1,454 that were joined, every real
  height and time was inside its range. The other 46 couldn't be dated, and the two that I looked at
  were bug 5. 700 sets of three gave the same archive from one file as from three.
- By hand: names, ways to write a legend, titles, units, footnotes and wrong `--places`. Plots that are
  quoted, boxed, repeated, side by side or double-spaced, and the program piped into itself.
- Ten years of five beaches, each given twice, took 7 s. Ten years of hours in one plot took 32 s.

Nothing panicked, and no bug was found in `--places` or in fitting scales.

### Bugs, worst first
Each input is this plot, with the changes that are named. Unless it says otherwise, the program
printed no warning and exited with 0.

    Surf (m), 3 January 2021

    2 |  *
      |
    1 |        *
      |
    0 +--+-----+--
       06:00 09:00
    Key: * = Bondi

**1. Part of a name is dropped, so an archive makes one beach of two.**
- Input: two files with `--archive --csv ranges`. One has `Key: * = Narrabeen - North` and only the
  06:00 mark. The other has `Key: * = Narrabeen - South` and only the 09:00 mark.
- Right: two beaches with those names, or a report that the legend is unclear. Rule 8 says that each
  beach is one that the legend names, and only names that differ in case are one beach.
- Got: one beach, "Narrabeen", seen at both times. With marks at the same time, one range covers
  both beaches, and verdicts and the tally are given for it.
- So too for `Bondi (N)` and `Bondi (S)`, and for `Main Beach, QLD` and `Main Beach, NSW`.
  `Reef #2` becomes "Reef". With the symbol last, the other part is kept: the rows `Bondi, NSW *`
  and `Bells, VIC o` give beaches called "NSW" and "VIC". `Key: * Main Beach [QLD]` gives two
  beaches, "Main Beach" and "QLD".

**2. A footnote dates the next plot, so the order of the plots matters.**
- Input: one file with the plot, a blank line, `Saved from the club's page on 9 March 2022`, a blank
  line, and the plot again with `Key: * = Manly`. Run `--archive --unit m --csv ranges`.
- Right: both beaches on 2021-01-03, as when Manly's plot comes first. Rule 10 only leaves out files
  that are joined with no blank line, and README.md says that a blank line between plots is enough.
- Got: Manly's heights on 2022-03-09, so the two are never compared.
- With the footnote `Source: Manly Hydraulics Laboratory`, Manly's plot "can't be dated" and is left
  out, with exit code 1.

**3. Feet in a title's brackets are read as metres.**
- Input: the title `Surf (Hm0 ft), 3 January 2021`, with `--archive --unit m --csv ranges`. Hm0 and
  H1/3 are the usual names for significant wave height.
- Right: 0.5334 to 0.6858 at 06:00, as `(Hs ft)` gives. The unit in round brackets comes before
  `--unit`, and may have other words beside it. Hm0 isn't a number, as the 80 of "80 m of water" is.
- Got: 1.75 to 2.25, which breaks rule 1.
- So too for `Surf (ft.), 3 January 2021` and `3 January 2021, surf (H1/3 ft)`.

**4. One beach is given another's heights.**
- Input: the legend `* => Bondi  o => Manly`, with both marks drawn as `o`.
- Right: Manly has both ranges and Bondi has none, or the plot is refused for its legend (rule 8).
- Got: Bondi has both ranges, and Manly isn't listed.
- If `*` has marks too, they're skipped with a warning that "the legend doesn't name it", and Bondi
  still gets Manly's. With a third entry, `x => Kirra`, Manly gets Kirra's.

**5. A title next to the legend becomes a beach.**
- Input: the legend is moved to the line just under the title and reads `Bondi *  Manly o`. The
  09:00 mark is `o`.
- Right: two beaches, and the title is kept (rule 8).
- Got: a third beach, "Surf", that's always missing, and no title. `--archive` then leaves the plot
  out as having no date and no unit, with exit code 1.
- So too for `# Sydney, 3 January 2021` over `* Bondi  o Manly`, which gives a beach "Sydney".

**6. Beaches that the legend names are lost.** Rule 6 says that each of their marks gets its range.
In each case the 09:00 mark is `o`, and the right answer has 0.75 to 1.25 for the second beach.
- `Key: * = Bondi  o = 7 Mile Beach` gives only Bondi, with a warning that "the legend doesn't name"
  `o`. On its own, `Key: * = 7 Mile Beach` gives "no legend was found", and exit code 1.
- `Key: * = Bondi  o = N. Narrabeen` is refused, since '"Bondi" could be * or o'.
- `Key: * Bondi  o Both Ways` gives only Bondi. NOTES.md says that a name which only starts like a
  word for an overlap is a beach.

### For the owner to decide
README.md or NOTES.md admits each of these, and each could hurt a user. All but the last two exit with
0 and give no warning.

- `--unit m` is trusted over `(inches)`, `[ft]` and `in feet` in a title, and over `Height (ft)` on
  a line under it. The heights are then false. Should a title that names another unit be refused?
- A title can give the wrong day. `Issued 3 January 2021 for tomorrow` and `Sat 2nd - 3 January 2021`
  both start on the 3rd. `3 Jan 0600` is in the year 600, and `Swell 10-12-15 s` in December 2015.
  The output doesn't say which date each plot was given.
- Without `--cautious`, evenly spaced labels are taken to be in the middle of their rows. A plotter
  that rounds down puts 2.4 in the top row above, which reads 1.75 to 2.25. Is that the right default?
- A double-spaced plot after a good one is neither read nor reported. Nor is a mark two rows above
  the top of a plot.
- A word for an overlap that the program doesn't know, as in `# shared`, becomes a beach with heights.
- `--places 0` turns 1.75 to 2.25 into `1 to 3`, which is four times as wide. That's the first open
  question in NOTES.md.
- Two copies of the plot that are joined by `cat`, with no blank line, lose the second one's title.
  `--archive` reports that plot and leaves it out.
- A plot of ten years of hours takes half a minute.

## 7 January 2027, second review, at f6b0557

The code is as it was at the review above, so its bugs are still open, and aren't listed again.

### What was tried
- 12,000 plots drawn from known marks, with grid lines, crowded rows, logarithmic scales and letters,
  digits and signs as symbols. 11,890 were read rightly and 61 were refused. The other 49 lost marks
  or had a wrong list of beaches. Bugs 4, 7 and 8 came from this run and a smaller one before it.
- 2,000 logarithmic plots whose labels were rounded into rows, with `--cautious`. Each range held its height.
- 4,000 pairs of plots in one file, against each read alone. 103 differed with no refusal, all but one
  of them with no blank line between the two. In those that I looked at, a title had become a beach, as
  in bug 5 above.
- By hand: height labels of several words, two rows of time labels, footnotes, legends written as
  sentences or tables, notes among the marks, broken axes, and folders, links and a full disk.
- 32,000 plots in one file took under 3 s. A plot followed by 32,000 lines of other text took at most 8 s.

Nothing panicked.

### Bugs, worst first
Each input is this plot, with the changes that are named. Unless it says otherwise, the program
printed no warning and exited with 0.

    Surf (m), 3 January 2021

    2 |  *           o
      |        o
    1 |  o     *
      |              *
    0 +--+-----+-----+--
       06:00 09:00 12:00
    Key: * = Bondi  o = Manly

**1. Only the last number of a height label is read, so the heights are false.**
- Input: metres and feet side by side, with `--archive --csv ranges`. The height labels are `1.8m  6`,
  `0.9m  3` and `0.0m  0`, and the rest of the plot is moved right to match.
- Right: about 1.8 m for Bondi at 06:00, or a refusal, as for a second scale on the right (rules 1 and 5).
- Got: 5.25 to 6.75 metres.
- The labels `2 ft 6 in`, `2 ft 3 in` and `2 ft 0 in` give 5.25 to 6.75 "in" for 30 inches.
- The bands `2 - 3`, `1 - 2` and `0 - 1` give 2.75 to 3.25 for a mark in the `2 - 3` row. Written as
  `2-3`, they're rightly refused.

**2. A footnote replaces the legend, and the beach's heights go under its words.**
- Input: the `o` marks are removed, and the legend is `* Bondi`. Then come a blank line and `Rating: ***`.
- Right: Bondi has the heights, or the legend is reported as unclear (rule 8).
- Got: a beach called "Rating" has them, in an archive too, and Bondi isn't mentioned.
- So too for the footnote `* = estimated from the buoy`.
- A heading doesn't always help. Keep both kinds of mark, with `Key: * = Bondi`, a blank line, and the
  lines `Outlook`, `* Swell building` and `  o Best on Tuesday`. The verdict at 06:00 is "Swell
  building over Best on Tuesday".

**3. A second row of time labels is dropped, so the times are wrong.**
- Input: the time labels are as follows, with `--archive --csv bigger`.

         18:00 00:00 06:00
         2 Jan 3 Jan

- Right: Bondi is bigger at 2021-01-02 18:00, as the plot says, and as the program says once the
  third label has `3 Jan` under it too. A refusal would do as well.
- Got: 2021-01-03 18:00. Every reading is a day late, so it's compared with another day's waves.
- Without `--archive`, `12:00 12:00 12:00` over `3rd 5th 7th` gives days 1, 2 and 3, for 1, 3 and 5.
- `6:00 7:00 8:00` with `p.m.` under each gives 06:00 to 08:00. So does a `pm` five blanks after the
  last label. With `PM` under each, they're rightly 18:00 to 20:00.

**4. A plot's whole top row is lost when letter marks start on the height axis.**
- Input: `*` is `A` and `o` is `B`, the legend is `Key: A = Bondi  B = Manly  C = Kirra`, and the top
  row is `2 ACBA           B`.
- Right: each of those five marks reads 1.75 to 2.25, and the verdicts at 06:00 and 12:00 stay. With
  `|` for the first `A`, the other four are read (rules 2, 6 and 7). NOTES.md only takes such a row for
  a title if it has no height label.
- Got: none of the five, and "No beach was definitely bigger than another."

**5. A legend's symbols become readings.** SPEC.md and rule 4 say that they never do.
- Input: `Key:`'s line is removed, and these rows are put on top of the plot.

      3 |    * - * Bondi
        |    o - o Manly

- Right: the plot's six readings, as with the samples `*--*` and `* * *`, or a refusal.
- Got: also Bondi at 2.75 to 3.25 and Manly at 2.25 to 2.75, both at 07:00.
- So too for `* -- *`. And so too for `*     Bondi` over `o     Manly`, with `Key:`'s line kept. The
  warning then says that each name "was skipped, along with any symbol beside it".

**6. "and" and "vs" become part of a name, so an archive makes two beaches of one.**
- Input: the plot, a blank line, and the plot with `Key: Bondi (*) and Manly (o)`, with `--archive`.
- Right: two beaches, Bondi and Manly (rule 8).
- Got: a third, "and Manly", with its own verdicts and a tally against Manly.
- `Key: * = Bondi and o = Manly` gives "Bondi and", `Bondi (*) vs Manly (o)` gives "vs Manly", and
  `* for Bondi, o for Manly` gives "for Bondi" and "for Manly".

**7. A legend on the right loses the entry that's level with a line.**
- Input: `Key:`'s line is removed, and the top two rows are these.

      2 |--*-----------o--   --*-- Bondi
        |        o           --o-- Manly

- Right: both beaches and both verdicts. README.md lists this place and this way to write a legend (rule 6).
- Got: only Manly, no verdicts, and a warning that "the legend doesn't name" `*`.
- So too for `--*-- Bondi` or `* - Bondi` beside the top line of a box.
- With only Bondi, and the top row `2 |..*..............   Bondi *`, the 06:00 mark is missing. The
  only warning is about a `*` "outside the axes".

**8. Two smaller losses.**
- Manly's symbol is `^`, and the top row is `2 ^  *           ^`. The mark on the axis gives no reading,
  though one a row lower does. README.md says that marks may be on the axes in any row, and knows no
  arrowhead but `>`.
- Bondi's marks are `1`, Manly has none, and the legend is `Key: 1 Bondi  2 Manly`. Manly should be listed
  as missing (rule 3, and README.md's "Other beaches with no marks stay"). It isn't listed at all.

### For the owner to decide
README.md or NOTES.md gives a rule that leads to each of these, but each could hurt a user. All exit
with 0 and give no warning.

- `o = no report`, `o = not recorded` and `o = off scale` become beaches with heights, and win verdicts
  such as "no report over Bondi".
- An axis with only the labels 1 and 10 is linear, even if the title says "log scale". A mark halfway
  up reads 4.37 to 6.63, for about 3.2.
- A time axis with the newest on the left is read as running forward. `12:00 09:00 06:00` covers three
  days, and `5 Jan 4 Jan 3 Jan` three years.
- `Jan-21 Feb-21 Mar-21`, as a spreadsheet writes months, are the 21st of each. The seasons `2009-10`,
  `2010-11` and `2011-12` are October, November and December.
- A top label of `2+` or `> 2` is read as 2, so a mark there is said to be at most 2.25.
- A beach that's drawn with dashes is left out of `Key: * Bondi  - Manly`. Only `- = Manly` gets a warning.
