// What new limits would do to the open permits over a bridge.
import calls
import ../../share/limits { Rating }
import ../../src/permit_preview { Preview }
import ./asking { ask_aside }
import ./badges { ConditionBadge }
import ./crossing_card { Overloads }

pub view LimitsPreview(bridge_id: Text, proposed: Rating) {
  // The first press of Save has to work, so this can't be a live query (asking.stet).
  live preview =
    ask_aside(proposed, limits => await try_preview(bridge_id, limits), repeat_after: 2s)
  live last_try = calls.keep_previous(@preview.answer)

  if @preview.answer is some(some(found)) {
    <PreviewResult preview={found}/>
  } else if @last_try.value is some(none) {
    <p class="muted">"The permits over this bridge can't be found just now. You can still save."</p>
  } else {
    <p class="muted">"Finding the permits over this bridge…"</p>
  }
}

// Returns none if the call fails, which the preview says for itself.
fn try_preview(bridge_id: Text, proposed: Rating) -> Preview? {
  some(await Server.permit_preview.of_limits(bridge_id, proposed)) catch _ { none }
}

view PreviewResult(preview: Preview) {
  live unlisted = preview.suspended + preview.stricter + preview.milder - preview.worst.size

  <dl class="tally">
    <div>
      <dt>"Suspended"</dt><dd class.danger={preview.suspended > 0}>"{preview.suspended}"</dd>
    </div>
    <div><dt>"Stricter"</dt><dd>"{preview.stricter}"</dd></div>
    <div><dt>"Milder"</dt><dd>"{preview.milder}"</dd></div>
    <div><dt>"Unchanged"</dt><dd>"{preview.unchanged}"</dd></div>
  </dl>
  <ul class="list effects">
    for permit in preview.worst {
      <li>
        <h3>"{permit.load} " <small class="muted">"{permit.holder} · {permit.number}"</small></h3>
        <p class="row">
          <ConditionBadge condition={permit.was}/>
          "→"
          <ConditionBadge condition={permit.now}/>
        </p>
        <Overloads worst={permit.overloads} count={permit.overload_count}/>
      </li>
    }
  </ul>
  if @unlisted > 0 {
    <p class="muted unlisted">"And {@unlisted.with_noun("more permit", "more permits")}."</p>
  }
}
