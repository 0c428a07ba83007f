// The office's own account, which comes from the settings and not from a route.
import server/members
import server/saved_state { Draft, Tx }
import ./state { database, office_role }

// If the settings make a new account, it replaces every earlier one. That's all one change, so a
// crash can't leave the office with both or with neither.
pub fn set_up_account() {
  members.add_admin_from_env_with(
    "OFFICE_NAME",
    "OFFICE_PASSWORD",
    database,
    role: office_role,
    (Draft { tx, .. }, added) => shut_out_others(edit tx, added.id),
  )
}

// No route lets them back in, since those that enable an account take only a promoter's id.
fn shut_out_others(edit tx: Tx, new_id: Str) {
  for member in tx.members.list().items {
    if member.role >= office_role and member.id != new_id and not member.disabled {
      // One office account doesn't outrank another. The right comes from starting the server.
      members.disable(edit tx, member.id, members.allowed_by_app(), database)
    }
  }
}
