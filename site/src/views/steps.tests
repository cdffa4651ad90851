import test_tabs { css }
import ./helpers { add, load, open_small_shop }

with test_tabs

test "changes to the trail can be undone and redone, by button or by key" {
  tab = open_small_shop()
  expect tab.is_disabled("Undo") and tab.is_disabled("Redo")
  add(tab, "before", "cart")
  tab.click("Remove step 2, shipping")
  tab.click("Undo")
  expect tab.texts(css(".step .name")) == ["cart", "shipping"]
  tab.press("ctrl+z")
  expect tab.texts(css(".step .name")) == ["shipping"] and tab.is_disabled("Undo")
  tab.press("ctrl+shift+z")
  tab.click("Redo")
  expect tab.texts(css(".step .name")) == ["cart"]
}

test "Undo doesn't lead back to a trail through other events" {
  tab = open_small_shop()
  add(tab, "before", "cart")
  load(tab, ["ann a b"])
  expect tab.is_disabled("Undo")
}
