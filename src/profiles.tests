test "amounts with a unit show their decimal mark" {
  expect likely_figure_mark(["0", "1,250 kg", "2,5 kg"]) == :comma
  expect likely_figure_mark(["0", "1,250 kg"]) == :point
}
