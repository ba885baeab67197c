// The selected row is never hidden in a fold.
import test_tabs { BrowserTab, css, open_tab }
import ./screen { my_row, shape, start_values }

with test_tabs

fn selected_names(tab: BrowserTab) -> List<Text> {
  tab.texts(css("[role=treeitem][aria-selected=true] .name"))
}

test "nesting an observation's skill into a folded series opens that series" {
  tab = open_tab("/")
  tab.click("Take Ines’s call 2")
  tab.click(my_row("series-5"))
  tab.press("left")
  tab.click(my_row("wobble-7"))
  tab.press("n")
  expect start_values(tab) == ["4.2", "4.5"] and selected_names(tab) == ["Wobble"]
  expect shape(tab)[6..12]
    == ["Mixed series", "-Switch leap", "-Split jump", "-Front aerial", "--Wobble", "-Split jump"]
  for key in ["ctrl+z", "ctrl+shift+z"] {
    tab.press(key)
    expect selected_names(tab) == ["Wobble"]
  }
}
