// The form that starts a child on a book.
import router
import ../../share/study_days { DaysAWeek }
import ../../src/books { Book }
import ../../src/children { Child }
import ../../src/climbs
import ./forms { FormButtons, FormDialog }

// A child's section offers one child and several books, and a book's screen the other way round.
pub view StartDialog(who: List<Child>, choices: List<Book>, on.close) {
  <FormDialog title="A new climb" on.close={on.close()}>
    if choices.is_empty() {
      <p>"There's no other book on the shelf. Ask your coordinator to add the one that you use."</p>
      <footer><button on.click={on.close()}>"Close"</button></footer>
    } else {
      <form on.submit={await start(form)}>
        <label>
          "Child"
          <select name="child_id">
            for child in who { <option value={child.id}>{child.label}</option> }
          </select>
        </label>
        <label>
          "Book"
          <select name="book_id">
            for book in choices { <option value={book.id}>{full_title(book)}</option> }
          </select>
        </label>
        <label>"How often" <select name="days_a_week" value="4"><WeekOptions/></select></label>
        <FormButtons submit="Start" on.cancel={on.close()}/>
      </form>
    }
  </FormDialog>
}

fn start(child_id: Text, book_id: Text, days_a_week: DaysAWeek) {
  await Server.climbs.start(child_id, book_id, days_a_week)
  router.push("/children/{child_id}/books/{book_id}")
}

fn full_title(book: Book) -> Text {
  if book.details.edition.is_blank() {
    book.details.title
  } else {
    "{book.details.title} ({book.details.edition})"
  }
}

pub view WeekOptions() {
  for days in 1..=7 {
    <option value="{days}">"{days.with_noun("day", "days")} a week"</option>
  }
}
