// Proves that a hauler's replies don't depend on anyone else's permits, whether through a row, a
// count, an order or a refusal. Each proof makes one call on two states. Nothing runs this code.
import time { Date }
import extra/data_table { Query }
import server/backend { Now, ServerZone, User }
import ../share/limits { Rating }
import ../share/route { Leg }
import ./access
import ./account
import ./applications
import ./bridges
import ./permit_counts { open_over, restricted_at }
import ./permit_list
import ./permit_preview
import ./permits
import ./roles { Role }
import ./state { State }

// The user is a hauler, and the two states differ only in other people's permits, and in which
// warnings are waiting. This doesn't ask access.stet, or a mistake there would change the rule too.
pub spec fn differ_in_secret(user: User, a: State, b: State) -> Bool {
  user.role == Role.hauler.rank()
    and identical(a, State { ..b, permits: a.permits, unsent: a.unsent })
    and every number: Text {
      if a.permits.row(number)?.owner == some(user.id)
          or b.permits.row(number)?.owner == some(user.id) {
        identical(a.permits.row(number), b.permits.row(number))
      }
    }
}

// Every query that a hauler may call and that's given the State. Add a case for each new one.
pub type Read =
  | me
  | permit(Text)
  | trip(Text?)
  | permit_list(Query)
  | permits_over(Text)
  | preview(Text, Rating)
  | counts_by_bridge
  | bridge_list
  | bridge(Text)
  | picked_bridges(List<Text>)
  | bridge_search(Text, List<Text>)
  | bridge_history(Text)
  | roads(Text)
  | survey(List<Leg>)

pub fn no_query_tells(
  user: User,
  now: Now,
  zone: ServerZone,
  a: State,
  b: State,
  asked: Read,
) -> ProofOnly<Bool> fails nothing {
  proved require differ_in_secret(user, a, b)
  claim result

  match asked {
    :me => agree(a, b, db => account.me(user, db))
    :permit(number) => agree(a, b, db => permits.one(user, now, zone, db, number))
    :trip(number) => agree(a, b, db => permits.trip_of(user, db, number))
    :permit_list(query) => lists_agree(user, now, zone, a, b, query)
    :permits_over(id) => bridge_lists_agree(user, now, zone, a, b, id)
    :preview(id, limits) =>
      agree(a, b, db => permit_preview.of_limits(user, now, zone, db, id, limits))
    :counts_by_bridge => counts_agree(user, now, zone, a, b)
    :bridge_list => agree(a, b, db => bridges.list(user, db))
    :bridge(id) => agree(a, b, db => bridges.one(user, db, id))
    :picked_bridges(ids) => agree(a, b, db => bridges.picked(user, db, ids))
    :bridge_search(typed, route) => agree(a, b, db => bridges.search(user, db, typed, route))
    :bridge_history(id) => agree(a, b, db => bridges.history(user, db, id))
    :roads(typed) => agree(a, b, db => bridges.roads(user, db, typed))
    :survey(route) => agree(a, b, db => applications.survey(user, db, route))
  }
}

// The lists and the counts have proofs of their own, which keeps the one above short.
fn lists_agree(
  user: User,
  now: Now,
  zone: ServerZone,
  a: State,
  b: State,
  query: Query,
) -> ProofOnly<Bool> {
  proved require differ_in_secret(user, a, b)
  claim result

  list_the_same_permits(user, a, b)
  date = zone.to_local(now).date
  (first, second) = (permit_list.all_rows(a, user, date), permit_list.all_rows(b, user, date))
  prove identical(first, second)
  agree(a, b, db => permit_list.find(user, now, zone, db, query))
}

fn bridge_lists_agree(
  user: User,
  now: Now,
  zone: ServerZone,
  a: State,
  b: State,
  id: Text,
) -> ProofOnly<Bool> {
  proved require differ_in_secret(user, a, b)
  claim result

  list_the_same_permits(user, a, b)
  agree(a, b, db => permit_list.over_bridge(user, now, zone, db, id))
}

fn counts_agree(user: User, now: Now, zone: ServerZone, a: State, b: State) -> ProofOnly<Bool> {
  proved require differ_in_secret(user, a, b)
  claim result

  list_the_same_permits(user, a, b)
  (numbers, date) = (access.numbers(a, user), zone.to_local(now).date)
  prove every id: Text { count_the_same(a, b, numbers, id, date) } by {
    same_permits_count_the_same(a, b, numbers, id, date)
  }

  agree(a, b, db => permit_counts.by_bridge(user, now, zone, db))
}

spec fn count_the_same(a: State, b: State, numbers: [Text], id: Text, date: Date) -> Bool {
  open_over(a, numbers, id, date) == open_over(b, numbers, id, date)
    and restricted_at(a, numbers, id, date) == restricted_at(b, numbers, id, date)
}

proof fn same_permits_count_the_same(a: State, b: State, numbers: [Text], id: Text, date: Date) {
  require identical(a.bridges, b.bridges)
  require every number in numbers { identical(a.permits.row(number), b.permits.row(number)) }
  claim count_the_same(a, b, numbers, id, date)
}

// Applying has its proof in applications.stet, to which its transaction is private.
pub type Write = surrender(Text) | confirm_reading(Text, Int)

// The states still differ only in secret afterward, so no later call can tell either.
pub fn no_change_tells(user: User, edit a: State, edit b: State, asked: Write) -> ProofOnly<Bool>
    fails nothing {
  proved require differ_in_secret(user, a, b)
  claim result

  first = outcome(() => write(user, edit a, asked))
  second = outcome(() => write(user, edit b, asked))
  proof_only(identical(first, second) and differ_in_secret(user, a, b))
}

fn write(user: User, edit db: State, asked: Write) {
  match asked {
    :surrender(number) => permits.surrender(user, edit db, number)
    :confirm_reading(number, serial) => permits.confirm_reading(user, edit db, number, serial)
  }
}

pub type Outcome<T, E> = replied(T) | refused(E)

pub fn outcome<T, E>(call: fn() -> T fails E) -> Outcome<T, E> {
  :replied(call() catch refusal { return :refused(refusal) })
}

fn agree<T, E>(a: State, b: State, call: fn(State) -> T fails E) -> ProofOnly<Bool> {
  (first, second) = (outcome(() => call(a)), outcome(() => call(b)))
  proof_only(identical(first, second))
}

// Both lists start from the same permits, since those are in order of number.
pub fn list_the_same_permits(user: User, a: State, b: State) {
  proved require differ_in_secret(user, a, b)
  claim identical(access.numbers(a, user), access.numbers(b, user))

  (first, second) = (access.numbers(a, user), access.numbers(b, user))
  proof same_members_sorted(first, second, (x, y) => x < y)
}
