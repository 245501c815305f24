# Notes

## Open questions about the spec
- **Is a beach bigger when its mark is just one row higher?** The two ranges then share an end, so
  one doesn't lie wholly above the other. It isn't called bigger.
- **Where in its row is a label's value?** A plot doesn't say. If the labels are spaced exactly,
  each is taken to be in the middle of its row. Otherwise the plotter has rounded them into rows, and
  the ranges are widened to cover every scale that fits.
- **Which plots and scales are supported?** The spec has no sample. README.md lists the ones chosen.

## Rules that must always hold
1. The real height of the waves is inside the range that I'm given.
2. A beach is called bigger only when its whole range lies above the other's, and every such time is
   listed.
3. A hidden or absent symbol gives a missing value. It's never guessed, and never compared.
4. Nothing in the legend becomes data.
5. If the tick labels fit no supported scale, I'm told so, and I get no numbers from that plot.
6. Every mark of a beach in the legend gets its range.
