// One bridge, with its limits and their history.
import editing { Draft }
import locale
import widgets/dialog
import ../../share/length { feet_and_inches }
import ../../src/account
import ../../src/bridges { PastRevision, RatedBridge }
import ./bridge_fields { LabelFields }
import ./bridge_permits { BridgePermits }
import ./differences
import ./layout { Field, Shell }
import ./limits_chart { LimitsChart }
import ./limits_table { LimitsTable }

view BridgeScreen(id: Text) at "/bridges/{id}" in Shell {
  live me = await Server.account.me()
  live bridge = await Server.bridges.one(id)
  live revisions = await Server.bridges.history(id)
  live label = @bridge.label
  var is_relabeling = false

  <title>{@label.name}</title>
  <header>
    <hgroup>
      <h1>{@label.name}</h1>
      <p>
        "{@label.number} · {@label.place.text()} · {feet_and_inches(@bridge.rating.length)} long"
      </p>
    </hgroup>
    if @me.allowed.has(:change_bridges) {
      <button on.click={@is_relabeling = true}>"Edit details"</button>
      <a class="button primary" href="/bridges/{id}/limits">"Change limits"</a>
    }
  </header>
  <section>
    <h2>"Current limits"</h2>
    <div class="side-by-side">
      <LimitsTable rating={@bridge.rating}/>
      <LimitsChart rating={@bridge.rating}/>
    </div>
  </section>
  <section>
    <h2>
      if @me.allowed.has(:see_all_permits) {
        "Open permits over this bridge"
      } else {
        "Your open permits over this bridge"
      }
    </h2>
    <BridgePermits bridge_id={id} is_paused={@is_relabeling}/>
  </section>
  <History revisions={@revisions}/>
  if @is_relabeling {
    <LabelDialog bridge={@bridge} on.close={@is_relabeling = false}/>
  }
}

view History(revisions: List<PastRevision>) {
  <section>
    <h2>"History"</h2>
    <ol class="timeline">
      for i, revision in revisions {
        <li>
          <strong>{revision.reason}</strong>
          if revisions.get(i + 1) is some(earlier) {
            if earlier.place != revision.place {
              <p>"Moved: {earlier.place.text()} → {revision.place.text()}"</p>
            }
            for line in differences.between(earlier.rating, revision.rating) { <p>{line}</p> }
          }
          <small class="muted">"{revision.engineer} · {locale.date_time(revision.at)}"</small>
        </li>
      }
    </ol>
  </section>
}

view LabelDialog(bridge: RatedBridge, on.close) {
  var draft = Draft.of(bridge.label)

  <dialog.Dialog aria-label="Bridge details" on.close={on.close()}>
    <form
      edits={edit @draft}
      key={bridge.id}
      on.submit={
        await Server.bridges.relabel(bridge.id, form)
        on.close()
      }
    >
      <h2>"Bridge details"</h2>
      <LabelFields label={edit @draft}/>
      if @draft.place.value() != bridge.label.place {
        <Field
          label="Reason for the move, which haulers will see"
          name="reason"
          autocomplete="off"
        />
      }
      <footer>
        <button type="button" on.click={on.close()}>"Cancel"</button>
        <button class="primary">"Save"</button>
      </footer>
    </form>
  </dialog.Dialog>
}
