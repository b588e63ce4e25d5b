// Who may do what. Queries and mutations ask these functions, and don't test the user themselves.

import calls
import server/backend { Staff, User }
import server/members { Member }
import ./roles { Role }
import ./state { Puzzle, State }

pub fn is_host(user: User) -> Bool { user.role >= Role.host.rank() }
pub fn is_admin(user: User) -> Bool { user.role >= Role.admin.rank() }

// ## Accounts

// A host may change a player's account until it's disabled, and an admin anyone's but their own, so
// an admin is always left. This says what People offers. A change itself is made `as_staff`, so
// Stet's accounts refuse it by rank, and the checks below add what only an admin may do.
pub fn may_change(staff: Staff, member: Member) -> Bool {
  if is_admin(User.of_staff(staff)) { return member.id != staff.id }
  member.role < staff.role and not member.disabled
}

pub fn check_may_invite(staff: Staff, role: Role) {
  if role is not :player { check_may_give_roles(staff) }
}

pub fn check_may_give_roles(staff: Staff) { check_is_admin(staff) }
pub fn check_may_rename_others(staff: Staff) { check_is_admin(staff) }

// It makes no difference who disabled the account.
pub fn check_may_enable(staff: Staff) {
  check_is_admin(staff, refusal: "It takes an admin to enable an account.")
}

// Whoever frees a disabled address lets its owner join again.
pub fn check_may_withdraw(staff: Staff, invitee: Member?) {
  if invitee?.disabled == true {
    check_is_admin(staff, refusal: "It takes an admin to delete a disabled invitation.")
  }
}

fn check_is_admin(staff: Staff, refusal: Str = "You aren't allowed to do that.") {
  if not is_admin(User.of_staff(staff)) { fail calls.forbidden(refusal) }
}

// ## Puzzles

// Everyone who is signed in sees every puzzle. The newest comes first.
pub fn puzzles(db: State) -> List<(Text, Puzzle)> {
  claim result.size == db.puzzles.size()
  claim every id: Text {
    db.puzzles.has(id) == any entry in result { entry.0 == id }
  }

  db.puzzles.all().reversed().to_list()
}

pub fn puzzle(db: State, id: Str) -> Puzzle {
  db.puzzles.get(id) else fail calls.not_found("There's no such puzzle. It may have been removed.")
}

pub fn may_manage(user: User, saved: Puzzle) -> Bool {
  is_admin(user) or (is_host(user) and saved.host_id() == user.id)
}

pub fn puzzle_to_manage(db: State, user: User, id: Str) -> Puzzle {
  saved = puzzle(db, id)
  if not may_manage(user, saved) {
    fail calls.forbidden("Only this puzzle's host, or an admin, can manage it.")
  }

  saved
}

// Says why a puzzle can't be handed to this member, or gives none if it can.
pub fn bar_to_taking_over(member: Member, saved: Puzzle) -> Text? {
  if member.id == saved.host_id() { return "already hosts this puzzle" }
  if member.role < Role.host.rank() { return "isn't a host or an admin" }
  if member.disabled { return "has been disabled" }
  if member.invited { return "hasn't joined yet" }
  none
}
