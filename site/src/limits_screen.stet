// Where an engineer changes a bridge's limits.
import drafts
import editing { Draft }
import router
import widgets/toasts
import ../../share/limits { Rating }
import ../../share/rating_entry { RatingEntry }
import ../../src/account
import ../../src/bridges { RatedBridge }
import ./bridge_fields { RatingFields }
import ./layout { Field, Refusal, Shell }
import ./limits_preview { LimitsPreview }

view LimitsScreen(id: Text) at "/bridges/{id}/limits" in Shell {
  live me = await Server.account.me()
  live bridge = await Server.bridges.one(id)

  <title>"Change the limits of {@bridge.label.name}"</title>
  <hgroup>
    <h1>"Change limits"</h1>
    <p>"{@bridge.label.name} · {@bridge.label.number} · {@bridge.label.place.text()}"</p>
  </hgroup>
  if @me.allowed.has(:change_bridges) {
    <LimitsForm bridge={@bridge}/>
  } else {
    <Refusal>"Only an engineer can change a bridge's limits."</Refusal>
  }
}

view LimitsForm(bridge: RatedBridge) {
  var draft = Draft.of(RatingEntry(bridge.rating))

  <div class="workbench limits-bench">
    <form
      edits={edit @draft}
      key={bridge.id}
      on.submit={
        await Server.bridges.revise(bridge.id, form)
        toasts.show("The new limits are in force.", kind: :success)
        router.push("/bridges/{bridge.id}")
      }
    >
      <RatingFields entry={edit @draft}/>
      <QuickCuts entry={edit @draft}/>
      <Field label="Reason, which haulers will see" name="reason" required autocomplete="off"/>
      <drafts.Autosave name="limits"/>
      <footer>
        <button
          type="button"
          on.click={
            form.reset()
            router.push("/bridges/{bridge.id}")
          }
        >
          "Cancel"
        </button>
        <button class="primary">"Save the limits"</button>
      </footer>
    </form>
    <aside class="card stack">
      <h2>"What this would do to open permits"</h2>
      match proposal(@draft.value()) {
        :ready(rating) => <LimitsPreview bridge_id={bridge.id} proposed={rating}/>
        :unfinished(why) => <p class="muted">{why}</p>
      }
    </aside>
  </div>
}

type Proposal = ready(Rating) | unfinished(Text)

fn proposal(entry: RatingEntry?) -> Proposal {
  entered = entry else return :unfinished("Every field needs a length or a whole number of pounds.")
  :ready(entered.to_rating() catch refusal { return :unfinished(refusal.message) })
}

// These only fill in the fields, which the engineer still has to save.
view QuickCuts(edit entry: Draft<RatingEntry>) {
  live is_unreadable = @entry.value() is none

  fn cut(percent: rating_entry.Percent) {
    entered = @entry.value() else return
    @entry.set(entered.cut_by(percent))
  }

  <div class="row">
    for percent in [10, 25] {
      <button type="button" class="small" disabled={@is_unreadable} on.click={cut(percent)}>
        "Cut all by {percent}%"
      </button>
    }
    <button type="button" class="small" disabled={@is_unreadable} on.click={cut(100)}>
      "Cut all to zero"
    </button>
  </div>
}
