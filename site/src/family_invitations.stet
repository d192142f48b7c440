// The invitations to other families that the user hasn't answered.
import calls
import widgets/dialog
import ../../src/family { ReceivedFamilyInvitation }

pub view FamilyInvitations() {
  live waiting = Server.family.invitations()

  for invitation in @waiting else [] { <FamilyInvitationCard invitation={invitation}/> }
}

view FamilyInvitationCard(invitation: ReceivedFamilyInvitation) {
  live decision = calls.deciding_on(invitation.breaks_lost)

  action join() {
    skip if running

    lost = invitation.breaks_lost
    if lost == 0
        or await dialog.confirm(
          "Join {invitation.sender}'s family?",
          detail: "That deletes your {lost.with_noun("break", "breaks")}. You'll share their family's breaks instead.",
          accept: "Delete and join",
          is_destructive: true,
        ) {
      await Server.family.accept(invitation.family_id, @decision.seen)
    }
  }

  <div class="card row family-invitation">
    <p>
      "{invitation.sender} ({invitation.sender_address}) has invited you into their family. You'd see its children, and they'd see any that you add."
    </p>
    <button class="primary" aria-label="Join {invitation.sender}" on.click={join()}>"Join"</button>
    <button
      aria-label="Decline {invitation.sender}"
      on.click={await Server.family.decline(invitation.family_id)}
    >
      "Decline"
    </button>
  </div>
}
