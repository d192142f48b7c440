// The forms with which a coordinator lists a book.
import ../../share/book_details { Subject }
import ../../src/catalog
import ./forms { Field, FormButtons, FormDialog }

pub view NewBookDialog(on.close) {
  <FormDialog title="New book" on.close={on.close()}>
    <form
      on.submit={
        _ = await Server.catalog.add_book(form)
        on.close()
      }
    >
      <Field label="Title" name="title" required autofocus autocomplete="off"/>
      <Field label="Author or edition" name="edition" autocomplete="off"/>
      <label>"Subject" <select name="subject"><SubjectOptions/></select></label>
      <ContentsField label="Chapters"/>
      <FormButtons submit="Add to the shelf" on.cancel={on.close()}/>
    </form>
  </FormDialog>
}

view SubjectOptions() {
  for subject in Subject.all {
    <option value={subject.name}>{subject.label}</option>
  }
}

view ContentsField(label: Str) {
  <div>
    <label>
      {label}
      <textarea
        name="contents"
        class="contents"
        placeholder="One title on each line, without its number"
        required
      ></textarea>
    </label>
  </div>
}
