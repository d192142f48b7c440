// What all the page's dialogs have in common. Add a row for each new one that has a form.
import test_tabs { BrowserTab, css }
import server/scenarios
import ./books
import ./breaks
import ./fixtures {
  climber, in_2027, list_book, set_days_so_far, set_target, signed_in, small_coop, spring,
}
import ./main { play }

with scenarios, test_tabs

// A field that has no entry is a box to tick.
table Form   | field: Str                   | entry: Str? {
  new_book   | "Title"                      | "Latin"
  new_member | "Their name"                 | "Di"
  new_child  | "Label"                      | "Ash"
  new_label  | "Label"                      | "Robin"
  new_climb  | "Friday"                     | none
  weekdays   | "Friday"                     | none
  target     | "Finish by"                  | "2027-05-28"
  new_break  | "Name"                       | "Summer"
  old_break  | "Last day"                   | "2027-04-09"
  report     | "Study days that Wren spent" | "12"
  next_days  | "Study days so far"          | "3"
  row_days   | "Study days so far"          | "3"
}

fn open_form(tab: BrowserTab, form: Form) {
  clicks: List<Str> = match form {
    :new_book => ["Books", "Add a book"]
    :new_member => ["People", "Invite someone"]
    :new_child => ["Add a child"]
    :new_label => ["More for Wren", "Change label"]
    :new_climb => ["Start a book for Wren"]
    :weekdays => ["Algebra", "Mon, Tue, Wed, Thu"]
    :target => ["Algebra", "Set a target"]
    :new_break => ["Breaks", "Add a break"]
    :old_break => ["Breaks", "Change Spring"]
    :report => ["Algebra", "Report chapter 1"]
    :next_days => ["Algebra", "Enter days so far"]
    :row_days => ["Algebra", "Days so far for chapter 1"]
  }

  for target in clicks { tab.click(target) }
}

type WayOut = escape | click_outside

fn dismiss(tab: BrowserTab, way: WayOut) {
  match way {
    :escape => tab.press("escape")
    :click_outside => {
      tab.point_at(css(".form-dialog"), -40.0, 20.0)
      tab.pointer_down()
      tab.pointer_up()
    }
  }
}

fn home_tab() -> BrowserTab {
  admin = signed_in("admin")
  _ = climber(admin, "Wren", list_book(admin, "Algebra", ["Sets"]), "")
  _ = list_book(admin, "Botany", ["Seeds"])
  _ = admin.send(Server.breaks.add(spring()))
  admin.open_tab("/")
}

fn is_open(tab: BrowserTab) -> Bool { tab.count(css(".form-dialog")) == 1 }

test "what's entered in a dialog goes only if the person says so" {
  set_time_limit(2m)
  (form, way) = (Form.all[each(0..Form.all.size)], each(WayOut.escape, :click_outside))
  play(() => {
    tab = home_tab()
    open_form(tab, form)
    if form.entry is some(entry) { tab.type(form.field, entry) } else { tab.click(form.field) }
    dismiss(tab, way)
    expect is_open(tab)
    tab.click("Keep editing")
    expect if form.entry is some(entry) {
      tab.value(form.field) == entry
    } else {
      tab.is_checked(form.field)
    }

    dismiss(tab, way)
    tab.click("Discard")
    expect not is_open(tab)
  })
}

test "a stray Escape doesn't lose a list of chapters" {
  play(() => {
    admin = signed_in("admin")
    tab = admin.open_tab("/books")
    tab.click("Add a book")
    tab.type("Title", "Botany")
    tab.type("Chapters", "Seeds\nRoots")
    dismiss(tab, :escape)
    tab.click("Keep editing")
    tab.click("Add to the shelf")
    expect admin.send(Server.books.shelf())[0].chapters.map(it => it.title) == ["Seeds", "Roots"]
  })
}

test "a dialog that has nothing entered in it closes at once" {
  set_time_limit(2m)
  (form, way) = (Form.all[each(0..Form.all.size)], each(WayOut.escape, :click_outside))
  play(() => {
    tab = home_tab()
    open_form(tab, form)
    expect is_open(tab)
    dismiss(tab, way)
    expect not is_open(tab)
  })
}

const question = "Discard what you've entered?"

test "clearing the days so far or a target counts as entering something" {
  set_time_limit(2m)
  (opener, clearer, field, saved_text, cleared_text) = each(
    ("Change days so far", "Clear the days", "Study days so far", "29 study days", "33 study days"),
    ("Change the target", "Clear the date", "Finish by", "Target: Apr 30, 2027", "Set a target"),
  )
  way = each(WayOut.escape, :click_outside)
  play(() => {
    coop = small_coop()
    set_days_so_far(coop.ann, coop.wren, 3, 4)
    set_target(coop.ann, coop.wren, in_2027("04-30"))
    tab = coop.ann.open_tab(coop.wren.address())
    for target in [opener, clearer] { tab.click(target) }
    dismiss(tab, way)
    expect tab.is_visible(question)
    tab.click("Discard")
    expect not is_open(tab) and tab.is_visible(saved_text)

    for target in [opener, clearer, "Cancel"] { tab.click(target) }
    expect not is_open(tab) and not tab.is_visible(question) and tab.is_visible(saved_text)

    for target in [opener, clearer] { tab.click(target) }
    dismiss(tab, way)
    tab.click("Keep editing")
    expect tab.value(field) == ""
    tab.click("Save")
    expect tab.is_visible(cleared_text)
  })
}

test "any button that leaves a dialog open, other than by saving, counts as entering something" {
  set_time_limit(2m)
  form = Form.all[each(0..Form.all.size)]
  play(() => {
    tab = home_tab()
    open_form(tab, form)
    for label in tab.texts(css(".form-dialog button[type=button]")) {
      tab.visit("/")
      open_form(tab, form)
      tab.click(css(".form-dialog button", text: label))
      if is_open(tab) {
        dismiss(tab, :escape)
        expect (label, tab.is_visible(question)) == (label, true)
        tab.click("Discard")
      }

      expect not is_open(tab) and not tab.is_visible(question)
    }
  })
}
