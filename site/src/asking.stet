// The page asks the server in three ways, and this is how to choose.
//
// 1. `live x = await Server.…` holds up its screen until the result has come. Use it for what the
//    screen is about, but not for permits on a screen about bridges. No number of permits may keep
//    an engineer from a bridge.
// 2. `live x = Server.…` lets the screen be drawn first. It has no result for a moment whenever its
//    arguments change, so read it through `calls.keep_previous` where that would flicker. But Stet
//    won't send a form while such a query is loading, and says only that it hasn't finished.
//    The only way to pause one is to remove the view that it's in, as BridgePermits does.
// 3. `ask_aside` doesn't hold up a form. Use it where a press has to be heard however slow the
//    answer is. It isn't run again when the server's data changes.
import calls { CallError }
import tab

// Asks in a task, and again whenever the question changes. With `repeat_after` it also keeps
// asking, for as long as the tab is visible. A failure is shown to the person, and ends the asking.
pub helper ask_aside<Q: Owned + Copy + Equal, A: Owned + Copy + Equal>(
  question: Q,
  ask: later fn(Q) -> A fails CallError,
  repeat_after: Duration? = none,
) {
  var latest: (Q, A)? = none

  // It's none until this very question has been answered, so nobody acts on an earlier one's.
  pub live answer: A? = if @latest is some((asked, found)) and asked == question {
    some(found)
  } else {
    none
  }

  task keep_asking {
    run while tab.visible or repeat_after is none
    restart on question

    @latest = none
    asked = copy question
    loop {
      found = await ask(asked) catch error { fail error }
      @latest = (asked, found)
      await sleep(repeat_after else return)
    }
  }
}
