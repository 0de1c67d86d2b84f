fn entered(figures: Figures, figure: Figure, typed: Str) -> Figures {
  var changed = figures
  set_figure(edit changed, figure, typed)
  changed
}

// The numbers in the words that refuse an entry.
fn range_said(figures: Figures, figure: Figure) -> List<F64> {
  _ = entered(figures, figure, "") catch refusal {
    return refusal.words().replace(",", "").split_text(" ").filter_map(it => it.to_float())
  }

  panic("a blank entry is refused")
}

test "a figure takes just the range that it says" (figures: Figures, figure: Figure) {
  [low, high] = range_said(figures, figure) else panic("a range has two ends")
  for end in [low, high] {
    expect figure.among(entered(figures, figure, "{end}")) == end
  }

  for past in [low - 1.0, high + 1.0] {
    expect entered(figures, figure, "{past}") fails :bad_entry(_, _)
  }

  expect entered(figures, figure, "{figure.among(figures)}") == figures
}
