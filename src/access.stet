// Who may see and do what. Every test of who the caller is belongs in this file, and it's the only
// one that can look inside a private row.
import calls
import server/private_rows
import ./roles { Role }
import ./state { State }

// The work that not every member may do.
pub table Duty | least_role: Role | refusal: Str {
  keep_store   | :storekeeper     | "Only a storekeeper can do that."
  plan_meals   | :coordinator     | "Only a kitchen coordinator can do that."
}

pub fn may(rank: Int, duty: Duty) -> Bool { rank >= duty.least_role.rank() }

pub fn permit(rank: Int, duty: Duty) {
  if not may(rank, duty) { fail calls.forbidden(duty.refusal) }
}

// Returns none if the viewer may not know this person's name.
pub fn name_of(db: State, viewer_id: Str, rank: Int, person_id: Str) -> Text? {
  // A member can read no name but their own.
  claim if result is not none { person_id == viewer_id or rank >= Role.storekeeper.rank() }

  if person_id != viewer_id and not may(rank, :keep_store) { return none }
  stored = try db.names.get(person_id)
  copy try stored.read(private_rows.read_as(person_id))
}
