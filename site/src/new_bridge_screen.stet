// Where an engineer adds a bridge.
import drafts
import editing { Draft }
import router
import ../../share/length { Length }
import ../../src/account
import ../../src/bridges { NewBridge }
import ./layout { Refusal, Shell }
import ./bridge_fields { LabelFields, RatingFields }

// These lengths, in inches, take in a single axle, a tandem and a tridem.
const usual_lengths = [0, 60, 120]

view NewBridgeScreen() at "/bridges/new" in Shell {
  live me = await Server.account.me()

  <title>"Add a bridge"</title>
  <h1>"Add a bridge"</h1>
  if @me.allowed.has(:change_bridges) {
    <NewBridgeForm/>
  } else {
    <Refusal>"Only an engineer can add a bridge."</Refusal>
  }
}

view NewBridgeForm() {
  var draft = Draft<NewBridge>.blank().preset((edit bridge) => {
    for inches in usual_lengths {
      edit row = bridge.entry.rows.add()
      row.id.set(inches)
      row.within.set(Length { inches })
    }
  })

  <form
    class="long-form"
    edits={edit @draft}
    key="new"
    on.submit={
      id = await Server.bridges.add(form)
      router.push("/bridges/{id}")
    }
  >
    <LabelFields label={edit @draft.label}/>
    <RatingFields entry={edit @draft.entry}/>
    <drafts.Autosave name="new bridge"/>
    <footer>
      <button
        type="button"
        on.click={
          form.reset()
          router.push("/bridges")
        }
      >
        "Cancel"
      </button>
      <button class="primary">"Add the bridge"</button>
    </footer>
  </form>
}
