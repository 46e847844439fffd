test "with either groove tool, Prices is explained unless there's something more pressing to say" (
  report: Report,
) {
  caption = caption_for(report, each(Tool.knife, Tool.graver), true)
  expect (caption == about_prices) == (report.pointed_at is none and report.stranded <= 0)
}
