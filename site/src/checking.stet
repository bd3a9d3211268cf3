// A curve's check, and the buttons that give and withdraw it.
import calls
import icons { Icon }
import locale
import widgets/dialog
import widgets/toasts
import ../../share/listing { Status }
import ../../src/catalog { CurvePage, Entry }
import ../../src/checks
import ../../src/curve { Remark }
import ./lost_typing

pub view StatusBadge(status: Status) {
  <span class="status" class.success={status is :checked} class.warning={status is :unchecked}>
    {status.label}
  </span>
}

pub view CheckPanel(page: CurvePage) {
  <div
    class="banner"
    class.good={page.status is :checked}
    class.doubtful={page.status is :unchecked}
  >
    if page.status is :retired {
      <Icon name={icons.archive}/>
      <p><strong>"Retired"</strong><small>"It's in no comparison, and beats nothing."</small></p>
    } else if page.check is some(check) {
      <Icon name={icons.badge_check}/>
      <p>
        <strong>"Checked by {check.checker} on {locale.date_time(check.at)}"</strong>
        <small>"Changing either factor or the jerk removes the check."</small>
      </p>
    } else {
      <Icon name={icons.hourglass}/>
      <p>
        <strong>"Awaiting check"</strong>
        <small>
          {page.check_refusal else "Check both factors and the jerk against their source."}
        </small>
      </p>
    }
    if page.allowed.has(:check) { <CheckButton entry={page.entry} class="primary"/> }
    if page.allowed.has(:withdraw_check) { <WithdrawButton entry={page.entry}/> }

    // This is for WithdrawButton, which isn't drawn once its withdrawal has worked.
    <lost_typing.Lookout place={:history(page)}/>
  </div>
}

// If the entry has changed since it was first shown, a press is stopped once, and the page says so.
pub view CheckButton(entry: Entry, ...button) {
  live decision = calls.deciding_on(entry)

  <button
    aria-label="Mark {entry.details.name} as checked"
    on.click={
      await Server.checks.give(@decision.seen)
      toasts.show("You've checked {entry.details.name}.", kind: :success)
    }
    ...
  >
    <Icon name={icons.check}/>"Mark as checked"
  </button>
}

view WithdrawButton(entry: Entry) {
  live decision = calls.deciding_on(entry)
  var is_asking = false

  fn withdraw(reason: Remark) {
    saving = lost_typing.begin(:remark(entry.id, reason), [reason])
    await Server.checks.withdraw(@decision.seen, reason)
    saving.finish()
  }

  <button on.click={@is_asking = true}>"Withdraw check"</button>
  if @is_asking {
    <dialog.Dialog aria-label="Withdraw this check?" on.close={@is_asking = false}>
      <form
        on.submit={
          await withdraw(form)
          @is_asking = false
        }
      >
        <h2>"Withdraw this check?"</h2>
        <p class="muted">
          "{entry.details.name} will set no curve aside until it's checked again."
        </p>
        <label>"Reason" <textarea name="reason" required autofocus></textarea></label>
        <footer>
          <button type="button" on.click={@is_asking = false}>"Cancel"</button>
          <button class="danger">"Withdraw"</button>
        </footer>
      </form>
    </dialog.Dialog>
  }
}
