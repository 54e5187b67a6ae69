// The dialog that asks why, before an order is canceled or a request declined.
import widgets/dialog
import ../../src/state { Reason }
import ./parts { Field }

// The children say what will happen. `keep` and `submit` are the words on the two buttons.
pub view ReasonDialog(
  label: Str,
  question: Str,
  keep: Str,
  submit: Str,
  children: view(),
  on.send: Reason,
  on.close,
) {
  fn send(reason: Reason) {
    await on.send(reason)
    await on.close()
  }

  <dialog.Dialog aria-label={label} on.close={on.close()}>
    <form on.submit={await send(form)}>
      <h2>{question}</h2>
      <p class="muted">children()</p>
      <Field label="Reason" name="reason" required autocomplete="off" autofocus/>
      <footer>
        <button type="button" on.click={on.close()}>{keep}</button>
        <button class="danger">{submit}</button>
      </footer>
    </form>
  </dialog.Dialog>
}
