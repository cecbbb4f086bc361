// Keeps what's been typed in a form from being lost by accident.
import router
import widgets/dialog

const question = "Discard what you’ve typed?"

// Asks at a link, at Back and at a reload, for as long as the task that awaits it runs.
pub fn guard() { await router.ask_before_leaving(question) }

// Asks at Escape or Cancel, if there's anything to lose.
pub fn may_close(is_changed: Bool) -> Bool {
  not is_changed or await dialog.confirm(question, accept: "Discard", decline: "Keep editing")
}
