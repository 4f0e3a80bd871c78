// Who may see and do what. Queries and mutations ask these functions, and don't test the user
// themselves.
import calls
import server/backend { User }
import server/private_rows { Private }
import ./roles { Role }
import ./state { Permit, State }

pub type Action = change_bridges | apply | see_all_permits | manage_people

table role_may(role: Role, action: Action) -> Bool {
  :hauler   | :apply                              => true
  :engineer | :change_bridges or :see_all_permits => true
  :admin    | :manage_people or :see_all_permits  => true
  _         | _                                   => false
}

pub fn may(user: User, action: Action) -> Bool { role_may(roles.with_rank(user.role), action) }

pub fn check(user: User, action: Action) {
  if not may(user, action) { fail calls.forbidden(refusal(action)) }
}

table refusal(action: Action) -> Str {
  :change_bridges  => "Only an engineer can add or change a bridge."
  :apply           => "Only a hauler can apply for a permit."
  :see_all_permits => "Only engineers and admins can see other people's permits."
  :manage_people   => "Only an admin can manage people."
}

// ## Permits

// The rule that the claims on queries hold them to.
pub spec fn may_see(user: User, holder_id: Str) -> Bool {
  holder_id == user.id or user.role == Role.engineer.rank() or user.role == Role.admin.rank()
}

// The permit that's saved under a number, if there is one and the user may see it.
pub spec fn visible(db: State, user: User, number: Str) -> Permit? {
  stored = try db.permits.row(number)
  if may_see(user, stored.owner) { db.saved_permit(number) } else { none }
}

// This is the only way for a query or a mutation to look inside a permit, as main.stet claims.
pub fn look_inside(user: User, stored: Private<Permit>) -> read Permit? {
  from stored

  claim (result is not none) == may_see(user, stored.owner)

  if stored.owner != user.id and not may(user, :see_all_permits) { return none }
  stored.read(private_rows.read_as(stored.owner))
}

// Someone else's permit gets the same answer as one that doesn't exist.
const no_such_permit = "There's no such permit, or it isn't yours."

pub data HeldPermit { number: Text, holder_id: Text, permit: Permit }

fn find(db: State, user: User, number: Str) -> HeldPermit? {
  claim if succeeds and result is some(held) { held.number == number }

  stored = try db.permits.get(number)
  HeldPermit { number, holder_id: stored.owner, permit: try look_inside(user, stored) }
}

pub fn permit(db: State, user: User, number: Str) -> HeldPermit {
  find(db, user, number) else fail calls.not_found(no_such_permit)
}

pub fn own_permit(db: State, user: User, number: Str) -> Permit {
  held = permit(db, user, number)
  if held.holder_id != user.id {
    fail calls.forbidden("Only the permit's holder can do that.")
  }

  held.permit
}

// Returns the number of each permit that the user may see, in order. The permits themselves may not
// all fit in a request's memory, so read them one at a time, with `listed`.
pub fn numbers(db: State, user: User) -> List<Text> {
  claim every number: Text {
    result.has(number) == (visible(db, user, number) is not none)
  }

  claim every j in 0..result.size {
    every i in 0..j { result[i] < result[j] }
  }

  if may(user, :see_all_permits) {
    db.permits.all().keys()
  } else {
    db.permits.all_with_key(it => it.holder, user.id).keys()
  }
}

pub fn listed(db: State, user: User, number: Str) -> HeldPermit {
  claim result.number == number and db.permits.row(number)?.owner == some(result.holder_id)
  claim identical(visible(db, user, number), some(result.permit))

  find(db, user, number) else panic("the number is one of those that the user may see")
}
