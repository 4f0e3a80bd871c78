// What new limits would do to the open permits over a bridge.
import tab
import ../../share/limits { Rating }
import ../../src/permit_preview { Preview }
import ./badges { ConditionBadge }
import ./crossing_card { Overloads }

// A form isn't sent while a live query is loading, so this asks in a task, and keeps asking.
pub view LimitsPreview(bridge_id: Text, proposed: Rating) {
  var preview: Preview? = none
  var has_failed = false

  task follow {
    run while tab.visible
    restart on proposed

    @preview = none
    loop {
      @preview = some(await Server.permit_preview.of_limits(bridge_id, proposed)) catch _ { none }
      @has_failed = @preview is none
      await sleep(2s)
    }
  }

  if @preview is some(found) {
    <PreviewResult preview={found}/>
  } else if @has_failed {
    <p class="muted">"The permits over this bridge can't be found just now. You can still save."</p>
  } else {
    <p class="muted">"Finding the permits over this bridge…"</p>
  }
}

view PreviewResult(preview: Preview) {
  live unlisted = preview.suspended + preview.stricter + preview.milder - preview.worst.size

  <dl class="tally">
    <div>
      <dt>"Suspended"</dt><dd class.danger={preview.suspended > 0}>"{preview.suspended}"</dd>
    </div>
    <div><dt>"Stricter"</dt><dd>"{preview.stricter}"</dd></div>
    <div><dt>"Milder"</dt><dd>"{preview.milder}"</dd></div>
    <div><dt>"Unchanged"</dt><dd>"{preview.unchanged}"</dd></div>
  </dl>
  <ul class="list effects">
    for permit in preview.worst {
      <li>
        <h3>"{permit.load} " <small class="muted">"{permit.holder} · {permit.number}"</small></h3>
        <p class="row">
          <ConditionBadge condition={permit.was}/>
          "→"
          <ConditionBadge condition={permit.now}/>
        </p>
        <Overloads worst={permit.overloads} count={permit.overload_count}/>
      </li>
    }
  </ul>
  if @unlisted > 0 {
    <p class="muted unlisted">"And {@unlisted.with_noun("more permit", "more permits")}."</p>
  }
}
