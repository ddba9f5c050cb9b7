// The button and the dialog that ask for a correction's reason, which goes in the log.
import widgets/dialog
import ./layout { Field }

// `label` is on the button that opens the dialog, and `accept` on the one that goes ahead.
pub table Kind | label: Str                | title: Str             | accept: Str        | style: Literal {
  strike_out   | "Strike out this mark"    | "Strike out a mark"    | "Strike out"       | "danger"
  retake       | "Order a retake"          | "Order a retake"       | "Order the retake" | "danger"
  acceptance   | "Accept with fewer marks" | "Accept a performance" | "Accept"           | "primary"
  clearing     | "Clear these steps"       | "Clear kept steps"     | "Clear"            | "danger"
}

// Most of these go away with what they correct. One that stays has to close its own dialog.
pub view ReasonButton(kind: Kind, edit is_asking: Bool = false, children: view(), ...form) {
  <button class="small" on.click={@is_asking = true}>{kind.label}</button>
  if @is_asking {
    <ReasonDialog kind={kind} on.close={@is_asking = false} ...>children()</ReasonDialog>
  }
}

// Its children say what will happen, and may have fields too. `on.submit` sends the correction.
pub view ReasonDialog(kind: Kind, on.close, children: view(), ...form) {
  <dialog.Dialog aria-label={kind.title} on.close={on.close()}>
    <form ...>
      children()
      <Field label="Reason" name="reason" autocomplete="off" required autofocus/>
      <footer>
        <button class={kind.style}>{kind.accept}</button>
        <button type="button" on.click={on.close()}>"Cancel"</button>
      </footer>
    </form>
  </dialog.Dialog>
}
