// Books that share a title, and differ only in their edition.
import test_tabs { BrowserTab, css }
import server/scenarios
import ../share/book_details { Edition }
import ./children
import ./fixtures { list_book, small_coop, start_book }
import ./main { play }

with scenarios, test_tabs

// Returns the screen's heading, the tab's title and the question, which is left open.
fn ask_to_remove(tab: BrowserTab) -> List<Text> {
  tab.click("More")
  tab.click("Remove it and its reports")
  tab.texts(css("h1")) + [tab.title()] + tab.texts(css("dialog h2"))
}

test "a child's card, screen, tab and the question before removing a book all give its edition" {
  play(() => {
    coop = small_coop()
    jo = coop.ann.send(Server.children.add("Jo"))
    for edition in ["5/4", "6/5"] {
      _ = start_book(coop.ann, jo, list_book(coop.admin, "Saxon Math", ["Lesson one"], edition), "")
    }

    tab = coop.ann.open_tab("/")
    expect tab.texts(css(".book-card h3")) == ["Algebra", "Saxon Math (5/4)", "Saxon Math (6/5)"]
    tab.click("Saxon Math (6/5)")
    expect ask_to_remove(tab)
      == ["Jo in Saxon Math (6/5)", "Saxon Math (6/5)", "Remove Saxon Math (6/5) for Jo?"]
    expect not tab.screen().contains("5/4")
    tab.click("Remove")
    expect tab.texts(css(".book-card h3")) == ["Algebra", "Saxon Math (5/4)"]

    tab.click("Algebra")
    expect ask_to_remove(tab) == ["Wren in Algebra", "Algebra", "Remove Algebra for Wren?"]
  })
}

test "wherever a parent picks or acts on a book, it's named apart from every other" {
  set_time_limit(2m)
  editions: List<Edition> = [
    "",
    "2",
    "2nd",
    "<b>Año</b> & 中",
    "{"x".repeat(79)}a",
    "{"x".repeat(79)}b",
  ]
  play(() => {
    coop = small_coop()
    shelf = editions.map(edition => list_book(coop.admin, "Saxon Math", ["Lesson one"], edition))
    jo = coop.admin.send(Server.children.add("Jo"))
    tab = coop.admin.open_tab("/")
    tab.click("Start a book for Jo")
    choices = tab.texts(css("[name=book_id] option")).filter(it => it != "Algebra")
    climbers = shelf.map(book => start_book(coop.admin, jo, book, ""))
    tab.reload()
    var places = [choices, tab.texts(css(".book-card h3")), [], [], []]
    for child in climbers {
      tab.visit(child.address())
      for index, name in ask_to_remove(tab) { places[2 + index].push(name) }
    }

    for names in places {
      expect Set.of(names).size == editions.size
      for edition in editions {
        expect names.any(it => it.contains("Saxon Math") and it.contains(edition))
      }
    }
  })
}

test "a search of the shelf finds an edition, whatever spaces are around it" {
  play(() => {
    coop = small_coop()
    for edition in ["5/4", "6/5"] {
      _ = list_book(coop.admin, "Saxon Math", ["Lesson one"], edition)
    }

    tab = coop.ann.open_tab("/books")
    tab.type("Search", " 6/5 ")
    expect tab.texts(css(".book-card h2, .book-card > .muted")) == ["Saxon Math", "6/5"]
    tab.type("Search", "7/6")
    expect tab.is_visible("No book matches that.") and tab.count(css(".book-card")) == 0
  })
}

test "the longest title and edition fit a phone" {
  word = each("W", "Wide ")
  play(() => {
    coop = small_coop()
    (title, edition) = (word.repeat(120 / word.size), word.repeat(80 / word.size))
    book = list_book(coop.admin, title, ["Lesson one"], edition)
    child = start_book(coop.ann, coop.wren.child_id, book, "")
    tab = coop.ann.open_tab("/")
    tab.resize(390, 800)
    expect not tab.overflows_horizontally(css("html, .book-card"))
    tab.visit(child.address())
    _ = ask_to_remove(tab)
    expect not tab.overflows_horizontally(css("html, h1, dialog"))
  })
}
