// What the scenes share.
import server/scenarios { TestClient }
import ../share/book_details { BookDetails, Title }
import ./books { Book }
import ./catalog

pub fn list_book(coordinator: TestClient, title: Title, chapters: [Str]) -> Book {
  id = coordinator.send(
    Server.catalog.add_book(BookDetails { title, subject: :math }, chapters.join("\n"))
  )
  coordinator.send(Server.catalog.book_to_edit(id))
}
