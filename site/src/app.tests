// The page as a whole. Each of its parts has a file in page_tests.
import test_tabs { css, open_tab }

with test_tabs

// README.md shows this search.
test "the first screen has a result in each group" {
  tab = open_tab("/")
  expect tab.texts(css("hgroup h2")) == ["Exact 1", "More general 1", "Rearranged 1"]
  expect tab.texts(css("article h3")) == ["Plot.barAxes", "List.unzip", "Stats.scoresAndLabels"]
  expect tab.texts(css(".group-general .offered")) == ["[(α, β)] → ([α], [β])"]
  expect tab.texts(css(".group-general .replacements li")) == ["α = Text", "β = Float"]
  expect tab.texts(css(".group-rearranged .adjustment"))
    == ["Variables filled in", "Result swapped"]
  expect tab.texts(css(".group-exact :is(.offered, li)")) == ["[(Text, Float)] → ([Text], [Float])"]
  expect tab.texts(css(".group-rearranged :is(.offered, li, .adapter)")) == [
    "[(α, Float)] → ([Float], [α])",
    "α = Text",
    "wanted xs = Pair.swap (Stats.scoresAndLabels xs)",
  ]
}

test "random use breaks nothing" {
  set_time_limit(120s)
  tab = open_tab("/")
  tab.run_random_steps(40)
}
