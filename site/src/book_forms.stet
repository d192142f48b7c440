// The forms with which a coordinator lists a book and corrects it.
import editing { Draft }
import router
import widgets/toasts
import ../../share/book_details { Subject }
import ../../src/books { Book, Chapter }
import ../../src/catalog
import ./forms { Field, FormButtons, FormDialog }

pub view NewBookDialog(on.close) {
  <FormDialog title="New book" on.close={on.close()}>
    <form
      on.submit={
        id = await Server.catalog.add_book(form)
        router.push("/books/{id}")
      }
    >
      <Field label="Title" name="title" required autofocus autocomplete="off"/>
      <Field label="Author or edition" name="edition" autocomplete="off"/>
      <label>"Subject" <select name="subject"><SubjectOptions/></select></label>
      <ContentsField label="Chapters"/>
      <FormButtons submit="Add to the shelf" on.cancel={on.close()}/>
    </form>
  </FormDialog>
}

pub view DetailsForm(book: Book) {
  var draft = Draft.of(book.details)

  <form
    edits={edit @draft}
    key={book.id}
    on.submit={
      await Server.catalog.change_details(book.id, form)
      toasts.show("Saved", kind: :success)
    }
  >
    <Field label="Title" value={edit @draft.title} required/>
    <Field label="Author or edition" value={edit @draft.edition}/>
    <label>"Subject" <select value={edit @draft.subject}><SubjectOptions/></select></label>
    <button class="primary">"Save details"</button>
  </form>
}

pub view MoreChaptersForm(book_id: Text) {
  <form
    on.submit={
      await Server.catalog.add_chapters(book_id, form)
      form.reset()
    }
  >
    <ContentsField label="More chapters"/>
    <button>"Add at the end"</button>
  </form>
}

pub view ChapterTitleForm(book_id: Text, chapter: Chapter, on.close) {
  var draft = Draft.of(chapter.title)

  <form
    class="row"
    edits={edit @draft}
    key={chapter.id}
    on.submit={
      await Server.catalog.rename_chapter(book_id, chapter.id, form)
      on.close()
    }
  >
    <div><input aria-label="Chapter title" value={edit @draft} required autofocus/></div>
    <button class="primary">"Save"</button>
    <button type="button" on.click={on.close()}>"Cancel"</button>
  </form>
}

view SubjectOptions() {
  for subject in Subject.all {
    <option value={subject.name}>{subject.label}</option>
  }
}

view ContentsField(label: Str) {
  <div>
    <label>
      {label}
      <textarea
        name="contents"
        class="contents"
        placeholder="One title on each line, without its number"
        required
      ></textarea>
    </label>
  </div>
}
