// The forms that add a child and change their label.
import editing { Draft }
import ../../src/children { Child }
import ./forms { Field, FormButtons, FormDialog }

pub view NewChildDialog(on.close) {
  <FormDialog title="New child" on.close={on.close()}>
    <form
      on.submit={
        _ = await Server.children.add(form)
        on.close()
      }
    >
      <Field label="Label" name="label" required autofocus autocomplete="off"/>
      <p class="muted">"A first name, a nickname or an initial. Only your family sees it."</p>
      <FormButtons submit="Add" on.cancel={on.close()}/>
    </form>
  </FormDialog>
}

pub view RenameChildDialog(child: Child, on.close) {
  var draft = Draft.of(child.label)

  <FormDialog title="Change a label" on.close={on.close()}>
    <form
      edits={edit @draft}
      key={child.id}
      on.submit={
        await Server.children.rename(child.id, form)
        on.close()
      }
    >
      <Field label="Label" value={edit @draft} required autofocus autocomplete="off"/>
      <FormButtons submit="Save" on.cancel={on.close()}/>
    </form>
  </FormDialog>
}
