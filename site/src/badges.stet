// A condition or a status, in words and in color.
import icons { Icon }
import ../../share/limits { Condition }
import ../../share/wording
import ../../src/permits { Status }

pub view ConditionBadge(condition: Condition) {
  <span class="sign is-{condition.name}">
    match condition {
      :normal => <Icon name={icons.check}/>
      :slow => <Icon name={icons.gauge}/>
      :alone => <Icon name={icons.traffic_cone}/>
      :barred => <Icon name={icons.ban}/>
    }
    {wording.title(condition)}
  </span>
}

pub view StatusBadge(status: Status) {
  <span
    class="badge permit-status"
    class.success={status == :valid}
    class.warning={status is :tightened | :upcoming_tightened}
    class.danger={status == :suspended}
  >
    {status.title}
  </span>
}
