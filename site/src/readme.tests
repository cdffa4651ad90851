// Runs README.md's example, with the lines, the labels and the answers that are written there.
import test_tabs { css, open_tab }
import ./views/helpers { add, headline_text }

with test_tabs

const readme: Str = embed "../../README.md"

fn example() -> Str {
  section = readme.cut_text("## Getting an answer").1 else panic("README.md has no example")
  section.cut_text("\n## ").0
}

fn indented_lines(text: Str) -> Text {
  text.lines().filter_map(line => line.strip_prefix("    ")).join("\n")
}

// Everything that's in quotes or backticks, in order and on one line.
fn quotations(text: Str) -> List<Text> {
  parts = text.words().list().join(" ").replace("`", "\"").split('"').list().map(part => Text(part))
  List.filled_by(parts.size / 2, at => parts[at * 2 + 1])
}

test "README.md's example runs as shown" {
  [open, preview, explore, first_answer, field, guess, side, page, second_answer] =
    quotations(example()) else panic("the example's steps have changed")
  tab = open_tab("/")
  tab.click(open)
  tab.paste("Page events", indented_lines(example()))
  expect tab.texts(css(".preview b")) == [preview]
  tab.click(explore)
  expect headline_text(tab) == first_answer
  tab.click("Bought later 1")
  expect tab.texts(css(".visitor")) == ["ann"]
  expect tab.is_visible(field) and tab.texts(css(".chip .address")) == [guess]
  expect tab.texts(css(".before h3")) == [side]
  add(tab, "before", page)
  expect headline_text(tab) == second_answer
}
