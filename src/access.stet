// Who may see and do what. Every test of who the caller is belongs in this file, and a query or
// a mutation can only look inside a private row by way of it.
import calls
import time { Date }
import server/backend { Tx }
import server/private_rows { Private }
import ./definitions
import ./roles { Role }
import ./rows
import ./state { Pledge, State }

// The work that not every member may do.
pub table Duty | least_role: Role | refusal: Str {
  keep_store   | :storekeeper     | "Only a storekeeper can do that."
  plan_meals   | :coordinator     | "Only a kitchen coordinator can do that."
}

pub fn may(rank: Int, duty: Duty) -> Bool { rank >= duty.least_role.rank() }

pub fn permit(rank: Int, duty: Duty) {
  if not may(rank, duty) { fail calls.forbidden(duty.refusal) }
}

pub fn is_disabled(tx: Tx, user_id: Str) -> Bool { tx.members.get(user_id)?.disabled == true }

// Returns none if the viewer may not know this person's name.
pub fn name_of(db: State, viewer_id: Str, rank: Int, person_id: Str) -> Text? {
  // A member can read no name but their own.
  claim if result is not none { person_id == viewer_id or rank >= Role.storekeeper.rank() }

  if person_id != viewer_id and not may(rank, :keep_store) { return none }
  stored = try db.names.get(person_id)
  copy try stored.read(private_rows.read_as(person_id))
}

// Returns none if the viewer may not know whose pledge this is.
pub fn read_pledge(row: Private<Pledge>, viewer_id: Str, rank: Int) -> Pledge? {
  claim (result is not none) == (row.owner == viewer_id or rank >= Role.storekeeper.rank())

  if row.owner != viewer_id and not may(rank, :keep_store) { return none }
  copy try row.read(private_rows.read_as(row.owner))
}

// As a giver, even an admin is just a member.
const givers_rank = Role.member.rank()

pub fn own_pledge(db: State, user_id: Str, id: Str) -> Pledge {
  row = db.pledges.get(id) else fail calls.not_found()
  read_pledge(row, user_id, givers_rank) else fail calls.not_found()
}

pub fn pledges_by(db: State, user_id: Str) -> List<(Text, Pledge)> {
  rows.pledges_by(db, user_id)
    .filter_map(((id, row)) => some((id, try read_pledge(row, user_id, givers_rank))))
}

// For a storekeeper who is about to receive or drop a pledge. Returns its giver's id too.
pub fn pledge_to_handle(db: State, user_id: Str, rank: Int, id: Str) -> (Text, Pledge) {
  permit(rank, :keep_store)
  row = db.pledges.get(id) else fail calls.not_found()
  (row.owner, read_pledge(row, user_id, rank) else fail calls.not_found())
}

// The plan needs everyone's pledges, but not their givers. These are the ones for an ingredient
// that are due from `first_day` on, and haven't been canceled.
pub fn anonymous_pledges(db: State, ingredient_id: Str, first_day: Date) -> List<(Text, Pledge)> {
  claim identical(result, definitions.open_pledges(db, ingredient_id, first_day))

  opened = rows.pledges_of(db, ingredient_id).map(((id, row)) => {
    (id, copy row.read(private_rows.read_as(row.owner)) else never)
  })

  proof definitions.narrows_to_open(db, ingredient_id, first_day, opened)
  opened.filter(((_, pledge)) => pledge.standing is :open and pledge.due >= first_day)
}
