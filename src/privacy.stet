// Proves that what a member is sent doesn't depend on anyone else's name, or on who made another's
// pledge. Nothing calls this code. Give each new query that takes the saved data a function here.
//
// The prover can't compare two runs of a loop in a function that reads `db.pledges`. So each query
// fetches its plans or pledges first, and hands them to a function that does the rest.
import server/backend { Now, User }
import server/private_rows { Private }
import ../share/clock { KitchenTime }
import ../share/horizons { Horizon }
import ./account
import ./definitions
import ./counts
import ./deliveries
import ./expected
import ./gifts
import ./ingredients
import ./kitchen
import ./meals
import ./needs
import ./pledges
import ./roles { Role }
import ./rows
import ./schedule
import ./state { State, UserName }
import ./timeline

// Something about other people that a member mustn't be able to tell.
pub type Secret = name(person_id: Text, name: UserName) | giver(pledge_id: Text, giver_id: Text)

// A refusal could give a secret away too, so it's compared like any other reply.
type Outcome<T, E> = replied(T) | refused(E)

fn outcome<T, E>(ask: fn() -> T fails E) -> Outcome<T, E> {
  :replied(ask() catch failure { return :refused(failure) })
}

// Renames someone else, or moves a pledge from one other person to another, whatever has become of
// it. Then it compares the member's replies from before and after.
inline fn hides<T: Owned, E: Owned>(
  edit db: State,
  user: User,
  secret: Secret,
  ask: fn(State) -> T fails E,
) -> ProofOnly<Bool> fails nothing {
  if user.role != Role.member.rank() { return proof_only(true) }
  match secret {
    :name(person_id, name) => {
      if person_id == user.id { return proof_only(true) }
      before = outcome(() => ask(db))
      db.names.put(person_id, Private(person_id, name))
      after = outcome(() => ask(db))
      proof_only(identical(before, after))
    }
    :giver(pledge_id, giver_id) => {
      row = db.pledges.get(pledge_id) else return proof_only(true)
      if row.owner == user.id or giver_id == user.id { return proof_only(true) }
      pledge = copy row.read(private_rows.read_as(row.owner)) else never
      before = outcome(() => ask(db))
      spec earlier = db
      db.pledges.put(pledge_id, Private(giver_id, pledge))
      proof definitions.ignores_givers(earlier, db)
      prove identical(rows.all_pledges_by(db, user.id), rows.all_pledges_by(earlier, user.id))
      after = outcome(() => ask(db))
      proof_only(identical(before, after))
    }
  }
}

pub fn in_account(edit db: State, user: User, secret: Secret) -> ProofOnly<Bool> {
  claim result

  hides(edit db, user, secret, it => account.me(user, it))
}

pub fn in_kitchen(edit db: State, user: User, now: Now, secret: Secret) -> ProofOnly<Bool> {
  claim result

  hides(edit db, user, secret, it => kitchen.about(user, it, now))
}

pub fn in_present(edit db: State, user: User, now: Now, secret: Secret) -> ProofOnly<Bool> {
  claim result

  hides(edit db, user, secret, it => kitchen.present(user, it, now))
}

pub fn in_ingredients(edit db: State, user: User, secret: Secret) -> ProofOnly<Bool> {
  claim result

  hides(edit db, user, secret, it => ingredients.list(user, it))
}

pub fn in_needs(
  edit db: State,
  user: User,
  now: Now,
  horizon: Horizon,
  secret: Secret,
) -> ProofOnly<Bool> {
  claim result

  hides(edit db, user, secret, it => needs.board(user, it, now, horizon))
}

pub fn in_meal(edit db: State, user: User, id: Text, secret: Secret) -> ProofOnly<Bool> {
  claim result

  hides(edit db, user, secret, it => meals.one(user, it, id))
}

pub fn in_period(
  edit db: State,
  user: User,
  now: Now,
  number: i16,
  secret: Secret,
) -> ProofOnly<Bool> {
  claim result

  hides(edit db, user, secret, it => schedule.period(user, it, now, number))
}

pub fn in_sheet(edit db: State, user: User, now: Now, id: Text, secret: Secret) -> ProofOnly<Bool> {
  claim result

  hides(edit db, user, secret, it => schedule.sheet(user, it, now, id))
}

pub fn in_own_pledges(edit db: State, user: User, secret: Secret) -> ProofOnly<Bool> {
  claim result

  hides(edit db, user, secret, it => pledges.mine(user, it))
}

pub fn in_preview(
  edit db: State,
  user: User,
  now: Now,
  id: Text,
  terms: pledges.Terms,
  replacing: Text?,
  secret: Secret,
) -> ProofOnly<Bool> {
  claim result

  hides(edit db, user, secret, it => pledges.preview(user, it, now, id, terms, replacing))
}

pub fn in_deliveries(edit db: State, user: User, secret: Secret) -> ProofOnly<Bool> {
  claim result

  hides(edit db, user, secret, it => deliveries.awaited(user, it))
}

pub fn in_store(
  edit db: State,
  user: User,
  now: Now,
  with_finished: Bool,
  secret: Secret,
) -> ProofOnly<Bool> {
  claim result

  hides(edit db, user, secret, it => gifts.list(user, it, now, with_finished))
}

pub fn in_missed_meals(
  edit db: State,
  user: User,
  now: Now,
  id: Text,
  arrived: KitchenTime,
  secret: Secret,
) -> ProofOnly<Bool> {
  claim result

  hides(edit db, user, secret, it => gifts.missed_meals(user, it, now, id, arrived))
}

pub fn in_including_count(
  edit db: State,
  user: User,
  id: Text,
  arrived: KitchenTime,
  secret: Secret,
) -> ProofOnly<Bool> {
  claim result

  hides(edit db, user, secret, it => gifts.including_count(user, it, id, arrived))
}

pub fn in_timeline(
  edit db: State,
  user: User,
  now: Now,
  id: Text,
  secret: Secret,
) -> ProofOnly<Bool> {
  claim result

  hides(edit db, user, secret, it => timeline.of_ingredient(user, it, now, id))
}

pub fn in_count(edit db: State, user: User, id: Text, secret: Secret) -> ProofOnly<Bool> {
  claim result

  hides(edit db, user, secret, it => counts.one(user, it, id))
}

pub fn in_question(
  edit db: State,
  user: User,
  now: Now,
  sheet: counts.Sheet,
  secret: Secret,
) -> ProofOnly<Bool> {
  claim result

  hides(edit db, user, secret, it => counts.question(user, it, now, sheet))
}

pub fn in_shelves(
  edit db: State,
  user: User,
  now: Now,
  at: KitchenTime,
  secret: Secret,
) -> ProofOnly<Bool> {
  claim result

  hides(edit db, user, secret, it => expected.shelves(user, it, now, at))
}

pub fn in_past_counts(
  edit db: State,
  user: User,
  now: Now,
  id: Text,
  secret: Secret,
) -> ProofOnly<Bool> {
  claim result

  hides(edit db, user, secret, it => expected.past_counts(user, it, now, id))
}
