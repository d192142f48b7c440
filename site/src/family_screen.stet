// Who can see the family's children.
import avatar { Avatar }
import widgets/dialog
import ../../src/family { Parent }
import ./forms { Field }
import ./family_invitations { FamilyInvitations }
import ./layout { Shell }

view FamilyScreen() at "/family" in Shell {
  live ours = await Server.family.ours()

  <title>"Our family"</title>
  <header>
    <hgroup>
      <h1>"Our family"</h1>
      <p>
        "Only these people can see your breaks and your children's labels and forecasts, or report for them."
      </p>
    </hgroup>
  </header>
  <FamilyInvitations/>
  <div class="columns">
    <section>
      <h2>"Parents"</h2>
      <ul class="list parents">
        for parent in @ours.parents { <ParentRow parent={parent}/> }
        for address in @ours.invited {
          <li>
            <div>{address} <small>"Invited"</small></div>
            <button
              aria-label="Withdraw {address}"
              on.click={await Server.family.withdraw(address)}
            >
              "Withdraw"
            </button>
          </li>
        }
      </ul>
    </section>
    <section>
      <h2>"Add a parent"</h2>
      if @ours.parents.first_where(it => it.may_invite) is some(first) and not first.is_you {
        <p class="whom-to-ask">
          "Only your family's first parent can invite someone. Ask {first.name} ({first.address})."
        </p>
      } else {
        <FamilyInvitationForm/>
      }
    </section>
  </div>
}

view ParentRow(parent: Parent) {
  action remove(question: Text, verb: Text) {
    skip if running

    if await dialog.confirm(
      question,
      detail: "The children and their reports stay with the family, and so do its breaks.",
      accept: verb,
      is_destructive: true,
    ) {
      await Server.family.remove_parent(parent.id)
    }
  }

  <li>
    <Avatar name={parent.name}/>
    <div>
      <span class="name">{parent.name}</span>
      " "
      if parent.is_you { <span class="badge">"You"</span> }
      if parent.is_disabled { <span class="badge danger">"Disabled"</span> }
      <small class="address">{parent.address}</small>
    </div>
    if parent.may_remove and parent.is_you {
      <button on.click={remove("Leave this family?", "Leave")}>"Leave the family"</button>
    } else if parent.may_remove {
      <button
        aria-label="Remove {parent.name}"
        on.click={remove("Remove {parent.name}?", "Remove them")}
      >
        "Remove"
      </button>
    }
  </li>
}

view FamilyInvitationForm() {
  <form
    on.submit={
      await Server.family.invite(form)
      form.reset()
    }
  >
    <p class="muted">
      "They need their own account, from a coordinator. Your invitation will be waiting when they sign in."
    </p>
    <Field label="Their email" name="to" type="email" required autocomplete="off"/>
    <button class="primary">"Invite to our family"</button>
  </form>
}
