// Where a hauler applies for a permit.
import drafts
import editing { Draft }
import router
import time { Date }
import ../../share/trip { Application, Trip, TruckEntry, leg_entries }
import ../../share/truck { Truck }
import ../../src/account
import ../../src/applications
import ../../src/permits
import ./axle_fields { AxleFields }
import ./layout { Field, Refusal, Shell }
import ./route_check { RouteCheck }
import ./route_fields { RouteFields }

// `like` is the number of an earlier permit, whose truck and route the form starts with.
view ApplyScreen(like: Text? = none) at "/permits/new" in Shell {
  live me = await Server.account.me()
  live today = await Server.applications.state_date()
  live earlier = await Server.permits.trip_of(like)

  <title>"Apply for a permit"</title>
  <hgroup>
    <h1>"Apply for a permit"</h1>
    <p>"Your axles are checked as you type, and a permit is issued at once."</p>
  </hgroup>
  if @me.allowed.has(:apply) {
    <ApplicationForm key={like else ""} name={like else "new"} today={@today} earlier={@earlier}/>
  } else {
    <Refusal>"Only a hauler can apply for a permit."</Refusal>
  }
}

view ApplicationForm(name: Text, today: Date, earlier: Trip?) {
  var draft = Draft<Application>.blank().preset((edit blank) => fill_in(edit blank, today, earlier))

  <div class="workbench">
    <form
      edits={edit @draft}
      key={name}
      on.submit={
        number = await Server.applications.apply(form)
        router.push("/permits/{number}")
      }
    >
      <Field label="Load" value={edit @draft.load} placeholder="Such as a transformer" required/>
      <div class="field-row">
        <Field label="First day" type="date" value={edit @draft.first_day} required/>
        <Field label="Last day" type="date" value={edit @draft.last_day} required/>
      </div>
      <Field
        label="Phone for urgent changes (optional)"
        type="tel"
        autocomplete="tel"
        value={edit @draft.phone}
      />
      <h2>"Axles, front to back"</h2>
      <AxleFields entry={edit @draft.truck}/>
      <h2>"Route, in the order of travel"</h2>
      <RouteFields legs={edit @draft.route}/>
      <drafts.Autosave name="application {name}"/>
      <button class="primary">"Get the permit"</button>
    </form>
    <aside class="stack" aria-label="Check of the route">
      if entered_truck(@draft.truck.value()) is some(entered) {
        <RouteCheck truck={entered} legs={@draft.route.map(it => it.leg.value()?.to_leg())}/>
      } else {
        <p class="empty">
          "Give every axle a weight and a spacing, and your truck will be checked here."
        </p>
      }
    </aside>
  </div>
}

fn fill_in(edit draft: Draft<Application>, today: Date, earlier: Trip?) {
  draft.first_day.set(today)
  draft.last_day.set(today.plus_days(6) else today)
  if earlier is some(last_time) {
    draft.load.set(last_time.load)
    draft.phone.set(last_time.phone)
    draft.truck.set(TruckEntry(last_time.truck))
    draft.route.set(leg_entries(last_time.route))
  } else {
    for id in 0..4 { draft.truck.others.add().id.set(id) }  // Most trucks have five axles or more.
  }
}

// Sending the form says what's wrong with one that isn't a truck yet.
fn entered_truck(entry: TruckEntry?) -> Truck? {
  (try entry).to_truck() catch _ { return none }
}
