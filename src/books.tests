import test_tabs { css }
import server/scenarios
import ./catalog
import ./fixtures { climber, dot_percents, grounds, list_book, signed_in, small_coop }
import ./main { play }

with scenarios

test "a book's totals, table and hill have everyone's medians" with test_tabs {
  play(() => {
    tab = small_coop().ann.open_tab("/books")
    expect tab.texts(css(".summary > *")) == ["Over 34.5 days", "6 chapters · 3 children"]
    tab.click("Algebra")
    expect not tab.is_visible("Edit book")
    expect tab.texts(css(".stats dd"))
      == ["Over 34.5 days", "5 of 6 chapters mapped", "1", "The slowest is Factoring", "3 children"]
    expect tab.texts(css(".chapters td")).chunks(3).map(cells => cells.join(" | ")) == [
      "1. Sets | 5 days | 3 finished",
      "2. Lines | 7 days | 2 finished, 1 skipped",
      "3. Slopes | 7 days | 3 finished",
      "4. Powers Gentle | 3 days | 2 finished",
      "5. Factoring Steep | 12.5 days | 2 finished",
      "6. Review | – | 1 skipped",
    ]

    // The top of the drawing is at 1.3 × 12.5 days.
    expect dot_percents(tab) == [30, 43, 43, 18, 76]
    expect grounds(tab) == ["usual", "usual", "usual", "usual", "steep", "unknown"]
    expect tab.texts(css(".flag")) == ["Factoring"]
    expect tab.texts(css(".mark")) == ["5 days", "10 days"]
  })
}

test "a book with no reports has no length, and gains one as they come" with test_tabs {
  play(() => {
    admin = signed_in("admin")
    book = list_book(admin, "Algebra", ["Sets", "Lines"])
    tab = admin.open_tab("/books/{book.id}")
    expect tab.is_visible("Not mapped yet")
      and tab.is_visible("The hills will rise as chapters are reported.")
    _ = climber(admin, "Wren", book, "1 2")
    expect test_tabs.becomes_true(3s, () => tab.texts(css(".stats dd"))[0] == "3 days")
  })
}

test "the slowest of several steep chapters is flagged, and sorts last" with test_tabs {
  play(() => {
    coop = small_coop()
    book = list_book(coop.admin, "Botany", ["Seeds", "Roots", "Stems", "Leaves", "Fruit"])
    _ = climber(coop.bo, "Fern", book, "9 2 20 3 4")
    tab = coop.ann.open_tab("/books/{book.id}")
    expect tab.texts(css(".flag")) == ["Stems"] and tab.is_visible("The slowest is Stems")
    expect tab.texts(css(".axis-number")) == ["1", "2", "3", "4", "5"]
    expect tab.attribute(css(".strip:nth-child(3)"), "data-tip") == "3. Stems: 20 days"
    expect not tab.is_visible("Wren's forecast")

    tab.click(css(".chapters th:nth-child(2) button"))
    expect tab.texts(css(".chapters td:nth-child(2)"))
      == ["2 days", "3 days", "4 days", "9 days", "20 days"]
  })
}

test "a long, level book has no steep chapter, and every fifth is numbered" with test_tabs {
  play(() => {
    admin = signed_in("admin")
    book = list_book(admin, "Latin", List<Str>.filled(41, "A lesson"))
    _ = climber(admin, "Kit", book, "3 ".repeat(41))
    tab = admin.open_tab("/books/{book.id}")
    expect tab.texts(css(".stats dd")) == ["123 days", "41 of 41 chapters mapped", "0", "1 child"]
    expect not grounds(tab).has("steep")
    expect tab.texts(css(".axis-number")) == ["5", "10", "15", "20", "25", "30", "35", "40"]
  })
}

test "the shelf is in the order of its titles, with the retired books last" {
  play(() => {
    admin = signed_in("admin")
    ids = ["Latin", "Algebra", "Botany"].map(title => list_book(admin, title, ["One"]).id)
    admin.send(Server.catalog.set_retired(ids[1], true))
    expect admin.send(Server.books.shelf()).map(it => it.details.title)
      == ["Botany", "Latin", "Algebra"]
  })
}
