# Reviews

## 7 January 2027, at a2cd871

### What was tried
- 1,500 plots drawn from known heights and times, in mixed sizes, units, labels and legends, with
  `--archive --cautious`, half of them with `--places`. In the 1,454 that were joined, every real
  height and time was inside its range. The other 46 couldn't be dated, and the two that I looked at
  were bug 5. 700 sets of three gave the same archive from one file as from three.
- By hand: names, ways to write a legend, titles, units, footnotes and wrong `--places`. Plots that are
  quoted, boxed, repeated, side by side or double-spaced, and the program piped into itself.
- Ten years of five beaches, each given twice, took 7 s. Ten years of hours in one plot took 32 s.

Nothing panicked, and no bug was found in `--places` or in fitting scales.

### Bugs, worst first
Each input is this plot, with the changes that are named. Unless it says otherwise, the program
printed no warning and exited with 0.

    Surf (m), 3 January 2021

    2 |  *
      |
    1 |        *
      |
    0 +--+-----+--
       06:00 09:00
    Key: * = Bondi

**1. Part of a name is dropped, so an archive makes one beach of two.**
- Input: two files with `--archive --csv ranges`. One has `Key: * = Narrabeen - North` and only the
  06:00 mark. The other has `Key: * = Narrabeen - South` and only the 09:00 mark.
- Right: two beaches with those names, or a report that the legend is unclear. Rule 8 says that each
  beach is one that the legend names, and only names that differ in case are one beach.
- Got: one beach, "Narrabeen", seen at both times. With marks at the same time, one range covers
  both beaches, and verdicts and the tally are given for it.
- So too for `Bondi (N)` and `Bondi (S)`, and for `Main Beach, QLD` and `Main Beach, NSW`.
  `Reef #2` becomes "Reef". With the symbol last, the other part is kept: the rows `Bondi, NSW *`
  and `Bells, VIC o` give beaches called "NSW" and "VIC". `Key: * Main Beach [QLD]` gives two
  beaches, "Main Beach" and "QLD".

**2. A footnote dates the next plot, so the order of the plots matters.**
- Input: one file with the plot, a blank line, `Saved from the club's page on 9 March 2022`, a blank
  line, and the plot again with `Key: * = Manly`. Run `--archive --unit m --csv ranges`.
- Right: both beaches on 2021-01-03, as when Manly's plot comes first. Rule 10 only leaves out files
  that are joined with no blank line, and README.md says that a blank line between plots is enough.
- Got: Manly's heights on 2022-03-09, so the two are never compared.
- With the footnote `Source: Manly Hydraulics Laboratory`, Manly's plot "can't be dated" and is left
  out, with exit code 1.

**3. Feet in a title's brackets are read as metres.**
- Input: the title `Surf (Hm0 ft), 3 January 2021`, with `--archive --unit m --csv ranges`. Hm0 and
  H1/3 are the usual names for significant wave height.
- Right: 0.5334 to 0.6858 at 06:00, as `(Hs ft)` gives. The unit in round brackets comes before
  `--unit`, and may have other words beside it. Hm0 isn't a number, as the 80 of "80 m of water" is.
- Got: 1.75 to 2.25, which breaks rule 1.
- So too for `Surf (ft.), 3 January 2021` and `3 January 2021, surf (H1/3 ft)`.

**4. One beach is given another's heights.**
- Input: the legend `* => Bondi  o => Manly`, with both marks drawn as `o`.
- Right: Manly has both ranges and Bondi has none, or the plot is refused for its legend (rule 8).
- Got: Bondi has both ranges, and Manly isn't listed.
- If `*` has marks too, they're skipped with a warning that "the legend doesn't name it", and Bondi
  still gets Manly's. With a third entry, `x => Kirra`, Manly gets Kirra's.

**5. A title next to the legend becomes a beach.**
- Input: the legend is moved to the line just under the title and reads `Bondi *  Manly o`. The
  09:00 mark is `o`.
- Right: two beaches, and the title is kept (rule 8).
- Got: a third beach, "Surf", that's always missing, and no title. `--archive` then leaves the plot
  out as having no date and no unit, with exit code 1.
- So too for `# Sydney, 3 January 2021` over `* Bondi  o Manly`, which gives a beach "Sydney".

**6. Beaches that the legend names are lost.** Rule 6 says that each of their marks gets its range.
In each case the 09:00 mark is `o`, and the right answer has 0.75 to 1.25 for the second beach.
- `Key: * = Bondi  o = 7 Mile Beach` gives only Bondi, with a warning that "the legend doesn't name"
  `o`. On its own, `Key: * = 7 Mile Beach` gives "no legend was found", and exit code 1.
- `Key: * = Bondi  o = N. Narrabeen` is refused, since '"Bondi" could be * or o'.
- `Key: * Bondi  o Both Ways` gives only Bondi. NOTES.md says that a name which only starts like a
  word for an overlap is a beach.

### For the owner to decide
README.md or NOTES.md admits each of these, and each could hurt a user. All but the last two exit with
0 and give no warning.

- `--unit m` is trusted over `(inches)`, `[ft]` and `in feet` in a title, and over `Height (ft)` on
  a line under it. The heights are then false. Should a title that names another unit be refused?
- A title can give the wrong day. `Issued 3 January 2021 for tomorrow` and `Sat 2nd - 3 January 2021`
  both start on the 3rd. `3 Jan 0600` is in the year 600, and `Swell 10-12-15 s` in December 2015.
  The output doesn't say which date each plot was given.
- Without `--cautious`, evenly spaced labels are taken to be in the middle of their rows. A plotter
  that rounds down puts 2.4 in the top row above, which reads 1.75 to 2.25. Is that the right default?
- A double-spaced plot after a good one is neither read nor reported. Nor is a mark two rows above
  the top of a plot.
- A word for an overlap that the program doesn't know, as in `# shared`, becomes a beach with heights.
- `--places 0` turns 1.75 to 2.25 into `1 to 3`, which is four times as wide. That's the first open
  question in NOTES.md.
- Two copies of the plot that are joined by `cat`, with no blank line, lose the second one's title.
  `--archive` reports that plot and leaves it out.
- A plot of ten years of hours takes half a minute.
