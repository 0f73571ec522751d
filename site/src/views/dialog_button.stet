import widgets/dialog
import ../desk

// A button that opens its children in a dialog. A screen reader calls that dialog `name`.
pub view DialogButton(
  label: Str,
  name: Str,
  heading: Str,
  edit is_open: Bool,
  children: view(),
  ...button,
) {
  // Another tab can switch days under the dialog, and the sample's figures mustn't reach her log.
  task close_if_day_changes {
    restart on desk.which_day

    @is_open = false
  }

  <button ... on.click={@is_open = true}>{label}</button>
  if @is_open {
    <dialog.AlertDialog aria-label={name} on.close={@is_open = false}>
      <h2>{heading}</h2>
      children()
    </dialog.AlertDialog>
  }
}
