import test_tabs { css }
import server/scenarios
import ./books
import ./children
import ./fixtures { climber, forecast, list_book, small_coop, start_book }
import ./main { play }
import ./progress

with scenarios

test "each child's cards have their own books and forecasts" with test_tabs {
  play(() => {
    coop = small_coop()
    _ = start_book(coop.ann, coop.wren.child_id, list_book(coop.admin, "Botany", ["Seeds"]), "3")
    tab = coop.ann.open_tab("/")
    expect tab.texts(css(".whats-next p")) == ["Next: 4. Powers", "Steep ahead: Factoring"]
    expect forecast(tab) == ["33 study days to go", "Done around Apr 27, 2027", "All done"]

    // Pip took 38 days to the others' 4.5 + 6 + 7 + 2 + 11, and Review is guessed at 6 of theirs.
    other = coop.bo.open_tab("/")
    expect other.texts(css(".child :is(h2, h3, strong)"))
      == ["Kit", "Algebra", "All done", "Pip", "Algebra", "8 study days to go"]
  })
}

test "a card warns of the nearest steep chapter, and not the steepest" with test_tabs {
  play(() => {
    coop = small_coop()
    book = list_book(coop.admin, "Botany", ["Seeds", "Roots", "Stems", "Leaves", "Fruit"])
    _ = climber(coop.bo, "Fern", book, "2 9 3 20 4")
    _ = climber(coop.admin, "Ash", book, "")
    tab = coop.admin.open_tab("/")
    expect tab.texts(css(".whats-next p")) == ["Next: 1. Seeds", "Steep ahead: Roots"]
    tab.click("Botany")
    expect tab.texts(css(".steep-ahead small")) == ["2 study days away", "14 study days away"]
  })
}

test "a child starts a book from the first screen, or from the book's" with test_tabs {
  play(() => {
    coop = small_coop()
    _ = list_book(coop.admin, "Botany", ["Seeds"])
    _ = coop.ann.send(Server.children.add("Ash"))
    tab = coop.ann.open_tab("/")
    tab.click("Start a book for Wren")
    expect tab.texts(css("[name=book_id] option")) == ["Botany"]
    tab.click("Start")
    expect tab.texts(css("h1")) == ["Wren in Botany"]

    // With Wren among the others, the medians are 5 + 7 + 7 + 3 + 12.5, and Review is guessed at 7.
    tab.visit("/books/{coop.book.id}")
    expect tab.is_visible("Wren's forecast")
    tab.click("Start this book")
    for day in ["Friday", "Saturday", "Sunday"] { tab.click(day) }
    tab.click("Start")
    expect tab.texts(css("h1")) == ["Ash in Algebra"]
    expect tab.is_visible("42 study days") and tab.is_visible("Done around Apr 12, 2027")
  })
}

test "the finish date follows the weekdays, and goes while the book is set aside" with test_tabs {
  play(() => {
    coop = small_coop()
    tab = coop.ann.open_tab(coop.wren.address())
    tab.click("Mon, Tue, Wed, Thu")
    for target in ["Tuesday", "Thursday", "Friday", "Save"] { tab.click(target) }
    expect tab.is_visible("Mon, Wed, Fri")
    expect tab.is_visible("Done around May 17, 2027")
    tab.click("More")
    tab.click("Set it aside")
    expect tab.is_visible("Set aside for now")
    expect coop.bo.send(Server.books.one(coop.book.id)).chapters[0].figures.finished == 3
    tab.click("More")
    tab.click("Pick it up again")
    expect tab.is_visible("Done around May 17, 2027")
  })
}

test "choosing no weekday is refused, for a new book or an old one" with test_tabs {
  way_in: List<Str> = each(["Start a book for Wren"], ["Algebra", "Mon, Tue, Wed, Thu"])
  play(() => {
    coop = small_coop()
    _ = list_book(coop.admin, "Botany", ["Seeds"])
    tab = coop.ann.open_tab("/")
    for target in way_in + ["Monday", "Tuesday", "Wednesday", "Thursday"] { tab.click(target) }
    tab.click(css(".form-dialog .primary"))
    expect tab.texts(css(".field-error, .form-error")) == ["Choose at least one weekday."]
    expect coop.ann.send(Server.progress.all()).map(it => it.weekdays) == [calendar.usual_weekdays]
  })
}

test "removing a child's book says how many reports go with it" with test_tabs {
  play(() => {
    coop = small_coop()
    tab = coop.ann.open_tab(coop.wren.address())
    tab.click("More")
    tab.click("Remove it and its reports")
    expect tab.screen().contains("That deletes 3 reports.")
    tab.click("Remove")
    expect tab.address() == "/" and tab.is_visible("Wren hasn't started a book yet.")
  })
}
