// The days on which the family's children don't study.
import calls
import editing { Draft }
import icons { Icon }
import widgets/dialog
import ../../share/calendar { Break, BreakDetails }
import ../../src/breaks
import ../../src/children { Child }
import ./forms { Field, FormButtons, FormDialog }
import ./layout { Shell }
import ./words

view BreaksScreen() at "/breaks" in Shell {
  live ours = await Server.breaks.list()
  live our_children = await Server.children.list()
  var is_adding = false

  <title>"Our breaks"</title>
  <header>
    <hgroup>
      <h1>"Our breaks"</h1>
      <p class="with-icon"><Icon name={icons.lock}/>"Only your family can see this page."</p>
    </hgroup>
    <button class="primary" on.click={@is_adding = true}>
      <Icon name={icons.plus}/>"Add a break"
    </button>
  </header>
  if @ours.is_empty() {
    <p class="muted">"Add your holidays and days off, and your children's dates will skip them."</p>
  }
  <ul class="list breaks">
    for saved in @ours { <BreakRow saved={saved} our_children={@our_children}/> }
  </ul>
  if @is_adding {
    <NewBreakDialog our_children={@our_children} on.close={@is_adding = false}/>
  }
}

view BreakRow(saved: Break, our_children: List<Child>) {
  live details = saved.details
  live decision = calls.deciding_on(saved)
  var is_changing = false

  action remove() {
    skip if running

    if await dialog.confirm("Remove {@details.name}?", accept: "Remove", is_destructive: true) {
      await Server.breaks.remove(@decision.seen)
    }
  }

  <li>
    <div>
      <span class="name">{@details.name}</span>
      " "
      if @details.child_id is none { <span class="badge">"Every child"</span> }
      for child in our_children if child.id == @details.child_id {
        <span class="badge primary">{child.label}</span>
      }
      <small>{words.dates(@details.first_day, @details.last_day)}</small>
    </div>
    <button aria-label="Change {@details.name}" on.click={@is_changing = true}>"Change"</button>
    <button aria-label="Remove {@details.name}" on.click={remove()}>"Remove"</button>
    if @is_changing {
      <ChangeBreakDialog saved={saved} our_children={our_children} on.close={@is_changing = false}/>
    }
  </li>
}

view NewBreakDialog(our_children: List<Child>, on.close) {
  var draft = Draft<BreakDetails>.blank()

  <FormDialog title="New break" on.close={on.close()}>
    <form
      edits={edit @draft}
      key="new"
      on.submit={
        _ = await Server.breaks.add(form)
        on.close()
      }
    >
      <BreakFields draft={edit @draft} our_children={our_children}/>
      <FormButtons submit="Add" on.cancel={on.close()}/>
    </form>
  </FormDialog>
}

view ChangeBreakDialog(saved: Break, our_children: List<Child>, on.close) {
  var draft = Draft.of(saved.details)

  <FormDialog title="Change a break" on.close={on.close()}>
    <form
      edits={edit @draft}
      key={saved.id}
      on.submit={
        await Server.breaks.update(saved.id, form)
        on.close()
      }
    >
      <BreakFields draft={edit @draft} our_children={our_children}/>
      <FormButtons submit="Save" on.cancel={on.close()}/>
    </form>
  </FormDialog>
}

view BreakFields(edit draft: Draft<BreakDetails>, our_children: List<Child>) {
  <Field label="Name" value={edit @draft.name} required autofocus autocomplete="off"/>
  <Field label="First day" type="date" value={edit @draft.first_day} required/>
  <Field label="Last day" type="date" value={edit @draft.last_day} required/>
  <label>
    "For"
    <select value={edit @draft.child_id}>
      <option value="">"Every child"</option>
      for child in our_children { <option value={child.id}>{child.label}</option> }
    </select>
  </label>
}
