// What has happened to a permit's terms since it was issued.
import locale
import ../../share/wording
import ../../src/permits { Change, PermitSheet }

// Goes at the top of a permit, until its holder confirms reading them.
pub view UnreadChanges(sheet: PermitSheet) {
  live unread = sheet.changes.filter(it => it.is_unread)

  if @unread.first() is some(newest) {
    <div class="card stack unread">
      <h2>"What has changed"</h2>
      <Timeline changes={@unread}/>
      <div class="row">
        if sheet.is_own {
          <ConfirmButton number={sheet.number} serial={newest.serial}/>
          <small class="muted">"This tells the engineers that you know."</small>
        } else {
          <span class="status warning">"{sheet.holder} hasn't confirmed reading this."</span>
        }
      </div>
    </div>
  }
}

view ConfirmButton(number: Text, serial: Int) {
  <button class="primary" on.click={await Server.permits.confirm_reading(number, serial)}>
    "I've read this"
  </button>
}

pub view EarlierChanges(sheet: PermitSheet) {
  live earlier = sheet.changes.filter(it => not it.is_unread)

  if not @earlier.is_empty() {
    <section class="earlier">
      <h2>"Changes since it was issued"</h2>
      <Timeline changes={@earlier}/>
    </section>
  }
}

view Timeline(changes: List<Change>) {
  <ol class="timeline">
    for change in changes {
      <li class="is-{change.now.name}">
        <strong>
          "{heading(change)}: {wording.title(change.was)} → {wording.title(change.now)}"
        </strong>
        <p>{change.reason}</p>
        <small class="muted">{locale.date_time(change.at)}</small>
      </li>
    }
  </ol>
}

fn heading(change: Change) -> Text {
  match change.cause {
    :new_limits => change.bridge
    :joined => "{change.bridge} joined the route"
    :left => "{change.bridge} left the route"
  }
}
