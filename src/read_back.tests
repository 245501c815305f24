// Helpers for the tests that draw one plot and read it back.
import ./plot { Outcome, Plot }

pub fn only_outcome(text: Str) -> Outcome {
  [outcome] = plot.read_all(text, is_cautious: false) else panic("this isn't one plot:\n{text}")
  outcome
}

pub fn only_plot(text: Str) -> Plot {
  match only_outcome(text) {
    :recovered(plot) => plot
    :refused(problems) => panic("this plot wasn't read:\n{text}\n{problems}")
  }
}

// Returns each beach's symbol and name. A | parts them, since a name may have a comma in it.
pub fn beaches(plot: Plot) -> Text {
  plot.beaches.map(beach => "{beach.symbol} {beach.name}").join("|")
}
