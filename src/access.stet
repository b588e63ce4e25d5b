// Who may do what. Queries and mutations get their puzzles from these functions, and don't test the
// user themselves.

import calls
import server/backend { Staff, User }
import server/members { Member }
import ./roles { Role }
import ./state { Puzzle, State }

pub fn is_host(user: User) -> Bool { user.role >= Role.host.rank() }
pub fn is_admin(user: User) -> Bool { user.role >= Role.admin.rank() }

// A host may disable a player, but only an admin may undo that, whoever did it.
pub fn may_readmit(staff: Staff) -> Bool { staff.role >= Role.admin.rank() }

// Everyone who is signed in sees every puzzle. The newest comes first.
pub fn puzzles(db: State) -> List<(Text, Puzzle)> {
  claim result.size == db.puzzles.size()
  claim every id: Text {
    db.puzzles.has(id) == any entry in result { entry.0 == id }
  }

  db.puzzles.all().reversed().to_list()
}

pub fn puzzle(db: State, id: Str) -> Puzzle {
  db.puzzles.get(id) else fail calls.not_found("There's no such puzzle. It may have been removed.")
}

pub fn may_manage(user: User, saved: Puzzle) -> Bool {
  is_admin(user) or (is_host(user) and saved.host_id() == user.id)
}

pub fn puzzle_to_manage(db: State, user: User, id: Str) -> Puzzle {
  saved = puzzle(db, id)
  if not may_manage(user, saved) {
    fail calls.forbidden("Only this puzzle's host, or an admin, can manage it.")
  }

  saved
}

// Says why a puzzle can't be handed to this member, or gives none if it can.
pub fn bar_to_taking_over(member: Member, saved: Puzzle) -> Text? {
  if member.id == saved.host_id() { return "already hosts this puzzle" }
  if member.role < Role.host.rank() { return "isn't a host or an admin" }
  if member.disabled { return "has been disabled" }
  if member.invited { return "hasn't joined yet" }
  none
}
