// The example in README.md, step by step. If you change either one, change the other.
import test_tabs { BrowserTab, css, open_tab, wait }
import server/scenarios
import ./fixtures { forecast, sign_in_by_form }
import ./main { play }

fn add_and_start(tab: BrowserTab, label: Str) {
  for target in ["Children", "Add a child"] { tab.click(target) }
  tab.type("Label", label)
  for target in ["Add", "Start a book for {label}", "Start"] { tab.click(target) }
}

fn finish_next(tab: BrowserTab, days: Str) {
  tab.type("Study days", days)
  tab.click("Finished it")
  wait(1s)  // A quicker press would be taken for a double one.
}

test "the README's example goes from an empty server to a first forecast"
    with scenarios, test_tabs {
  play(() => {
    tab = open_tab("/")
    sign_in_by_form(tab, "admin", "a-password")
    for target in ["Books", "Add a book"] { tab.click(target) }
    tab.type("Title", "Algebra")
    tab.type("Chapters", "Sets\nLines\nSlopes")
    tab.click("Add to the shelf")

    add_and_start(tab, "Kit")
    expect forecast(tab) == ["No forecast yet"]
    for days in ["4", "6", "12"] { finish_next(tab, days) }
    expect forecast(tab) == ["All done"]

    add_and_start(tab, "Wren")
    expect forecast(tab)[0] == "22 study days"
    finish_next(tab, "6")
    expect forecast(tab)[0] == "27 study days" and tab.is_visible("50% more days")
    expect tab.has_text(css(".steep-ahead"), "3. Slopes")
    expect tab.texts(css(".steep-ahead strong")) == ["About 18 days"]

    tab.click("Enter days so far")
    tab.type("Study days so far", "2")
    tab.click("Save")
    expect forecast(tab)[0] == "25 study days"
  })
}
