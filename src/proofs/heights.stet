// Carries what's proved of a scale over to the labels on a page.
part of heights

spec fn is_among(line: Line, fits: [Fit]) -> Bool {
  any fit in fits { fit.kind is :linear and line.fits(fit.scale.ticks) }
}

spec fn are_one_to_a_row(labels: [Label]) -> Bool {
  every upper in 0..labels.size {
    labels[upper].first == labels[upper].last
      and every lower in 0..upper { labels[lower].first < labels[upper].first }
  }
}

// Whether these are all of the labels in a plot's margin, and no others.
spec fn are_the_labels(labels: [Label], page: Page, frame: Frame) -> Bool {
  are_printed = every label in labels {
    label.first <= frame.bottom - frame.top
      and label_at(page, frame.bottom - label.first, frame.left) == label.value
  }

  are_printed and every row in frame.top..=frame.bottom {
    if label_at(page, row, frame.left) is some(value) {
      any label in labels { label.first == frame.bottom - row and label.value == value }
    }
  }
}

proof fn same_lines(labels: [Label], page: Page, frame: Frame) {
  require are_one_to_a_row(labels) and are_the_labels(labels, page, frame)
  claim every line: Line {
    agrees_with_labels(line, page, frame, 0) == line.centers(labels)
  }

  claim every line: Line {
    agrees_with_labels(line, page, frame, 1) == line.passes(labels)
  }
}
