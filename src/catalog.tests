import test_tabs { css }
import server/scenarios { anonymous, wait }
import ./books
import ./children
import ./climbs
import ./fixtures { gaps, joined, list_book, signed_in, small_coop }
import ./main { play }
import ./reports

with scenarios

const algebra = BookDetails { title: "Algebra", subject: :math }

test "a coordinator lists books, and a parent finds them in order" with test_tabs {
  play(() => {
    (admin, parent) = (signed_in("admin"), joined("ann").open_tab("/books"))
    expect parent.is_visible("There are no books yet. A coordinator adds them.")
    expect not parent.is_visible("Add a book")

    office = admin.open_tab("/books")
    office.click("Add a book")
    office.type("Title", "Botany")
    office.type("Subject", "Science")
    office.type("Chapters", "Seeds\n\n  Roots  \nLeaves\n")
    office.click("Add to the shelf")
    _ = admin.send(Server.catalog.add_book(algebra, "Numbers"))
    wait(3s)
    expect parent.texts(css(".book-card h2")) == ["Algebra", "Botany"]
    expect admin.send(Server.books.shelf())[1].chapters.map(it => it.title)
      == ["Seeds", "Roots", "Leaves"]

    parent.type("Search", "science")
    expect parent.texts(css(".book-card h2")) == ["Botany"]
    expect parent.has_text(css(".book-card"), "3 chapters")
  })
}

test "a parent can't list a book, and a visitor can't see the shelf" {
  play(() => {
    expect joined("ann").send(Server.catalog.add_book(algebra, "Numbers")) fails e
      and e.kind is :forbidden
    expect anonymous().send(Server.books.shelf()) fails e and e.kind is :signed_out
  })
}

test "a list of chapters that's empty or too long is refused, with the reason" {
  play(() => {
    admin = signed_in("admin")
    mistakes: List<(Text, Text)> = [
      (" \n\n", "List at least one chapter."),
      ("Lesson\n".repeat(201), "A book can have up to 200 chapters."),
      ("Numbers\n\n{"x".repeat(121)}", "Line 3 is too long for a title."),
    ]
    for (contents, reason) in mistakes {
      expect admin.send(Server.catalog.add_book(algebra, contents)) fails e and e.message == reason
    }

    _ = admin.send(Server.catalog.add_book(algebra, "Lesson\n".repeat(200)))
    expect admin.send(Server.books.shelf()).map(book => book.chapters.size) == [200]
  })
}

test "a book is listed once, but another edition is another book" {
  play(() => {
    admin = signed_in("admin")
    _ = admin.send(Server.catalog.add_book(algebra, "Numbers"))
    again = Server.catalog.add_book(BookDetails { title: " ALGEBRA ", subject: :other }, "Sets")
    expect admin.send(again) fails e and e.message == "That book is already on the shelf."
    _ = admin.send(Server.catalog.add_book(BookDetails { ..algebra, edition: "2nd" }, "Sets"))
  })
}

const saxon = BookDetails { title: "Saxon Math 5/4", subject: :math, edition: "3rd edition" }

test "a book isn't listed again with two spaces or a no-break space" {
  play(() => {
    admin = signed_in("admin")
    _ = admin.send(Server.catalog.add_book(saxon, "Numbers"))
    other = list_book(admin, "Algebra", ["Sets"])
    twins = [
      BookDetails { ..saxon, title: "Saxon  Math 5/4" },
      BookDetails { ..saxon, title: "Saxon\u{a0}Math 5/4" },
      BookDetails { ..saxon, edition: "3rd  edition" },
    ]
    for twin in twins {
      expect admin.send(Server.catalog.add_book(twin, "Numbers")) fails e
        and e.message == "That book is already on the shelf."
      expect admin.send(
        Server.catalog.change_details(other.id, Edit.of(other.details, twin))
      ) fails e and e.message == "That book is already on the shelf."
    }

    _ = admin.send(Server.catalog.add_book(BookDetails { ..saxon, title: "SaxonMath 5/4" }, "Sets"))
  })
}

fn shelf_of(listed: [BookDetails]) -> State {
  var db = State {}
  for place, details in listed {
    db.books.insert("book {place}", Book {
      details,
      chapters: [Chapter { id: "one", title: "One" }],
    })
  }

  db
}

fn is_free(db: State, id: Str, details: BookDetails) -> Bool {
  check_not_listed(db, id, details) catch _ { return false }
  true
}

test "two titles or editions are the same just when they have the same words" {
  listed_gap = each("", " ", "\u{a0}\t")
  db = shelf_of([BookDetails { ..saxon, title: "A{listed_gap}B", edition: "C{listed_gap}D" }])
  listed = access.book(db, "book 0").details
  for gap in gaps() {
    has_other_words = gap.is_empty() != listed_gap.is_empty()
    expect is_free(db, "new", BookDetails { ..listed, title: "{gap}a{gap}b" }) == has_other_words
    expect is_free(db, "new", BookDetails { ..listed, edition: "c{gap}d{gap}" }) == has_other_words
  }
}

test "twins that are already on the shelf can be edited, but no other book can join them" {
  twin = BookDetails { ..saxon, title: "Saxon  Math 5/4" }
  db = shelf_of([saxon, twin, algebra])
  expect is_free(db, "book 0", BookDetails { ..saxon, subject: :other })
  expect is_free(db, "book 1", BookDetails { ..twin, subject: :other })
  expect is_free(db, "book 1", BookDetails { ..twin, title: "SAXON  MATH 5/4" })
  expect is_free(db, "book 1", BookDetails { ..twin, title: "Saxon Math 5/4 (old)" })
  expect not is_free(db, "book 1", algebra)
  expect not is_free(db, each("book 2", "new"), BookDetails { ..twin, title: "Saxon   Math 5/4" })
}

test "a coordinator corrects a book, and adds, renames, moves and removes chapters" with test_tabs {
  play(() => {
    admin = signed_in("admin")
    tab = admin.open_tab("/books/{list_book(admin, "Algbra", ["Sets", "Lnes", "Index"]).id}/edit")
    tab.type("Title", "Algebra")
    tab.click("Save details")
    tab.type("More chapters", "Curves")
    tab.click("Add at the end")
    tab.click("Rename Lnes")
    tab.type("Chapter title", "Lines")
    tab.click("Save")
    tab.click("Remove Index")
    tab.click("Remove")
    tab.press_in("Move Curves", "space")
    tab.press("up")
    tab.press("space")
    tab.reload()
    expect tab.texts(css("h1")) == ["Edit Algebra"]
    expect tab.texts(css(".chapter-title")) == ["Sets", "Curves", "Lines"]
  })
}

test "a coordinator whose screen is behind can't undo another's work" {
  play(() => {
    admin = signed_in("admin")
    book = list_book(admin, "Algebra", ["Sets", "Lines"])
    (sets, lines) = (book.chapters[0].id, book.chapters[1].id)
    _ = admin.send(Server.catalog.rename_chapter(book.id, sets, Edit.of("Sets", "Logic")))
    expect admin.send(Server.catalog.rename_chapter(book.id, sets, Edit.of("Sets", "Maps"))) fails e
      and e.code == "changed_elsewhere"
    expect admin.send(Server.catalog.remove_chapter(book.id, sets, Seen.of("Sets"))) fails e
      and e.code == "changed_elsewhere"

    admin.send(Server.catalog.remove_chapter(book.id, sets, Seen.of("Logic")))
    expect admin.send(Server.catalog.move_chapter(book.id, lines, sets)) fails e
      and e.message == "That chapter is no longer in the book."
  })
}

test "an edit can't leave a book empty, too long or listed twice" {
  play(() => {
    admin = signed_in("admin")
    (_, book) = (list_book(admin, "Algebra", ["Sets"]), list_book(admin, "Botany", ["Seeds"]))
    expect admin.send(
      Server.catalog.remove_chapter(book.id, book.chapters[0].id, Seen.of("Seeds"))
    ) fails e and e.message == "A book needs at least one chapter."
    expect admin.send(Server.catalog.add_chapters(book.id, "Lesson\n".repeat(200))) fails e
      and e.message == "A book can have up to 200 chapters."
    expect admin.send(
      Server.catalog.change_details(book.id, Edit.of(book.details, algebra))
    ) fails e and e.message == "That book is already on the shelf."
  })
}

test "a book that's in use can be retired, which stops only newcomers" with test_tabs {
  play(() => {
    coop = small_coop()
    office = coop.admin.open_tab("/books/{coop.book.id}/edit")
    expect not office.is_visible("Delete book") and office.is_disabled("Remove Review")
    expect coop.admin.send(Server.catalog.delete_book(coop.book.id, Seen.of(algebra))) fails e
      and e.message.contains("can only be retired")
    office.click("Retire book")

    starting =
      Server.climbs.start(coop.ann.send(Server.children.add("Ash")), coop.book.id, [:monday])
    expect coop.ann.send(starting) fails e and e.message.contains("has been retired")
    coop.ann.send(Server.reports.skip(coop.wren.seen(3)))
    tab = coop.ann.open_tab("/")
    tab.click("Start a book for Ash")
    expect tab.screen().contains("There's no other book on the shelf.")

    office.click("Bring it back")
    coop.ann.send(starting)
  })
}

test "an open screen stops offering a book that's retired, and keeps its forecasts" with test_tabs {
  play(() => {
    coop = small_coop()
    _ = coop.ann.send(Server.children.add("Ash"))
    tab = coop.ann.open_tab("/books/{coop.book.id}")
    expect tab.is_visible("Start this book") and not tab.is_visible("Retired")

    coop.admin.send(Server.catalog.set_retired(coop.book.id, true))
    wait(3s)
    expect tab.is_visible("Retired") and not tab.is_visible("Start this book")
    tab.click("Wren's forecast")
    expect tab.is_visible("33 study days")
  })
}

test "a book that nobody has started can be deleted" with test_tabs {
  play(() => {
    admin = signed_in("admin")
    tab = admin.open_tab("/books/{list_book(admin, "Algebra", ["Sets"]).id}/edit")
    tab.click("Delete book")
    tab.click("Delete")
    expect tab.is_visible("There are no books yet. A coordinator adds them.")
  })
}

test "a parent can't make any of a coordinator's edits" {
  play(() => {
    (ann, book) = (joined("ann"), list_book(signed_in("admin"), "Algebra", ["Sets", "Lines"]))
    sets = book.chapters[0].id
    replies = [
      ann.post_call(Server.catalog.change_details(book.id, Edit.of(algebra, algebra))),
      ann.post_call(Server.catalog.set_retired(book.id, true)),
      ann.post_call(Server.catalog.delete_book(book.id, Seen.of(algebra))),
      ann.post_call(Server.catalog.add_chapters(book.id, "Curves")),
      ann.post_call(Server.catalog.rename_chapter(book.id, sets, Edit.of("Sets", "Logic"))),
      ann.post_call(Server.catalog.move_chapter(book.id, sets, none)),
      ann.post_call(Server.catalog.remove_chapter(book.id, sets, Seen.of("Sets"))),
    ]
    expect replies.all(reply => reply.status() == 403)
  })
}
