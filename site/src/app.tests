// The page as a whole. Each of its parts has a file in page_tests.
import test_tabs { css, open_tab }

with test_tabs

test "the first screen has a result in each group" {
  tab = open_tab("/")
  expect tab.texts(css("hgroup h2")) == ["Exact 1", "More general 1", "Rearranged 1"]
  expect tab.texts(css("article h3")) == ["Plot.barAxes", "List.unzip", "Stats.scoresAndLabels"]
  expect tab.texts(css(".group-general .offered")) == ["[(α, β)] → ([α], [β])"]
  expect tab.texts(css(".group-general .replacements li")) == ["α = Text", "β = Float"]
  expect tab.texts(css(".group-rearranged .adjustment"))
    == ["Variables filled in", "Result swapped"]
}

test "random use breaks nothing" {
  set_time_limit(120s)
  tab = open_tab("/")
  tab.run_random_steps(40)
}
