// A button that asks before it acts. `dialog.confirm` keeps its question in a var at the top of a
// file, and once that has changed, a reload puts no typing back in the screen's forms.
import widgets/dialog

pub view AskingButton(
  question: Str,
  accept: Str,
  children: view(),
  on.accept,
  detail: Str = "",
  is_destructive: Bool = false,
  ...button,
) {
  var is_asking = false

  action act() {
    skip if running

    await on.accept()
  }

  <button aria-busy={act.running} on.click={@is_asking = not act.running} ...>children()</button>
  if @is_asking {
    <dialog.AlertDialog aria-label={question} on.close={@is_asking = false}>
      <h2>{question}</h2>
      if not detail.is_empty() { <p class="muted">{detail}</p> }
      <footer>
        <button autofocus={is_destructive} on.click={@is_asking = false}>"Cancel"</button>
        <button
          class={if is_destructive { "danger" } else { "primary" }}
          autofocus={not is_destructive}
          on.click={
            @is_asking = false
            act()
          }
        >
          {accept}
        </button>
      </footer>
    </dialog.AlertDialog>
  }
}
