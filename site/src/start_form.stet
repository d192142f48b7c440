// The form that starts a child on a book.
import router
import ../../share/calendar { usual_weekdays, Weekday, Weekdays }
import ../../src/books { Book }
import ../../src/children { Child }
import ../../src/climbs
import ./forms { FormButtons, FormDialog }
import ./words

// A child's section offers one child and several books, and a book's screen the other way round.
pub view StartDialog(who: List<Child>, choices: List<Book>, on.close) {
  <FormDialog title="A new climb" on.close={on.close()}>
    if choices.is_empty() {
      <p>"There's no other book on the shelf. Ask your coordinator to add the one that you use."</p>
      <footer><button on.click={on.close()}>"Close"</button></footer>
    } else {
      // allow(unchecked-edit): The ticked weekdays are only a suggestion, and replace nothing.
      <form on.submit={await start(form)}>
        <label>
          "Child"
          <select name="child_id">
            for child in who { <option value={child.id}>{child.label}</option> }
          </select>
        </label>
        <label>
          "Book"
          <select name="book_id">
            for book in choices {
              <option value={book.id}>{words.book(book.details)}</option>
            }
          </select>
        </label>
        <fieldset class="weekdays" name="weekdays">
          <legend>"Weekdays"</legend>
          for day in Weekday.all {
            <label>
              <input
                type="checkbox"
                name="weekdays"
                value={day.name}
                checked={usual_weekdays.has(day)}
              />
              {day.label}
            </label>
          }
        </fieldset>
        <FormButtons submit="Start" on.cancel={on.close()}/>
      </form>
    }
  </FormDialog>
}

fn start(child_id: Text, book_id: Text, weekdays: Weekdays) {
  await Server.climbs.start(child_id, book_id, weekdays)
  router.push("/children/{child_id}/books/{book_id}")
}
