// One permit, as it stands under the current limits.
import icons { Icon }
import locale
import widgets/dialog
import ../../share/length { feet_and_inches }
import ../../share/trip { Trip }
import ../../share/wording
import ../../src/permits { PermitSheet }
import ./badges { StatusBadge }
import ./crossing_card { CrossingCard }
import ./driver_list { DriverList }
import ./layout { Shell }
import ./permit_changes { EarlierChanges, UnreadChanges }
import ./truck_drawing { TruckDrawing }

view PermitScreen(number: Text) at "/permits/{number}" in Shell {
  live sheet = await Server.permits.one(number)

  <title>"Permit {number}"</title>
  <header>
    <hgroup>
      <h1>"{@sheet.trip.load} " <StatusBadge status={@sheet.status}/></h1>
      <p>"Permit {number} · {@sheet.holder} · issued {locale.date_time(@sheet.issued_at)}"</p>
    </hgroup>
    if @sheet.is_own and @sheet.status is not (:expired | :surrendered) {
      <button class="ghost screen-only" on.click={await surrender(number)}>"Surrender"</button>
    }
    if @sheet.is_own {
      <a class="button screen-only" href="/permits/new?like={number}">
        <Icon name={icons.repeat}/>"Use again"
      </a>
    }
    <button class="screen-only" on.click={Window.print()}>
      <Icon name={icons.printer}/>"Print"
    </button>
  </header>
  <p class="print-only">
    "Limits can change after this is printed. Check the permit online before you travel."
  </p>
  <StatusAlert sheet={@sheet}/>
  <UnreadChanges sheet={@sheet}/>
  <TripSummary trip={@sheet.trip}/>
  <DriverList sheet={@sheet}/>
  <section>
    <h2>"How to cross each bridge"</h2>
    if @sheet.crossings.is_empty() { <p class="muted">"No bridges are on this route now."</p> }
    <ol class="crossings">
      for crossing in @sheet.crossings {
        <CrossingCard truck={@sheet.trip.truck} crossing={crossing}/>
      }
    </ol>
  </section>
  <EarlierChanges sheet={@sheet}/>
}

fn surrender(number: Text) {
  detail = "You won't be able to travel on it again."
  if await dialog.confirm(
    "Surrender permit {number}?",
    detail: detail,
    accept: "Surrender it",
    is_destructive: true,
  ) {
    await Server.permits.surrender(number)
  }
}

view StatusAlert(sheet: PermitSheet) {
  live barred = sheet.crossings.filter(it => it.condition == :barred).map(it => it.label.name)
  live stricter = sheet.crossings.filter(it => it.is_tightened()).map(it => it.label.name)
  live first_day = locale.date(sheet.trip.first_day)

  match sheet.status {
    :valid => {}
    :suspended => <p class="alert danger" role="alert">
      "Do not travel. This permit is suspended, because the truck can no longer cross {@barred.join(" or ")}."
    </p>
    :tightened => <p class="alert warning" role="alert">
      "This permit is still valid, but its terms are now stricter at {@stricter.join(" and ")}."
    </p>
    :upcoming => <p class="alert">"This permit allows no travel until {@first_day}."</p>
    :upcoming_tightened => <p class="alert warning" role="alert">
      "This permit allows no travel until {@first_day}, and its terms are now stricter at {@stricter.join(" and ")}."
    </p>
    :expired => <p class="alert">"This permit has expired, and allows no travel."</p>
    :surrendered => <p class="alert">"This permit was surrendered, and allows no travel."</p>
  }
}

view TripSummary(trip: Trip) {
  live whole = trip.truck.whole()

  <div class="card trip">
    <dl>
      <div><dt>"Gross weight"</dt><dd>{wording.pounds(@whole.weight)}</dd></div>
      <div><dt>"First to last axle"</dt><dd>{feet_and_inches(@whole.span)}</dd></div>
      <div><dt>"First day"</dt><dd>{locale.date(trip.first_day)}</dd></div>
      <div><dt>"Last day"</dt><dd>{locale.date(trip.last_day)}</dd></div>
      if trip.phone is some(phone) { <div><dt>"Phone"</dt><dd>{phone}</dd></div> }
    </dl>
    <TruckDrawing truck={trip.truck}/>
  </div>
}
