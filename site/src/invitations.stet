// The invitations to other families that the user hasn't answered.
import ../../src/family

pub view Invitations() {
  live waiting = Server.family.invitations()

  for invitation in @waiting else [] {
    <div class="card row invitation">
      <p>
        "{invitation.sender} ({invitation.sender_address}) has invited you into their family. You'd see its children, and they'd see any that you add."
      </p>
      <button
        class="primary"
        aria-label="Join {invitation.sender}"
        on.click={await Server.family.accept(invitation.family_id)}
      >
        "Join"
      </button>
      <button
        aria-label="Decline {invitation.sender}"
        on.click={await Server.family.decline(invitation.family_id)}
      >
        "Decline"
      </button>
    </div>
  }
}
