// The frame for each of the page's forms.
import router
import widgets/dialog

// A click outside doesn't close it, so that a slip of the mouse can't lose what was typed.
pub view FormDialog(title: Str, problem: Text?, children: view(), on.save, on.close) {
  task guard_what_was_typed {
    await router.ask_before_leaving("Leave without saving this form?")
  }

  <dialog.AlertDialog aria-label={title} on.close={on.close()}>
    <form on.submit={on.save()}>
      <h2>{title}</h2>
      children()
      if problem is some(message) { <p class="alert danger" role="alert">{message}</p> }
      <footer>
        <button type="button" on.click={on.close()}>"Cancel"</button>
        <button class="primary">"Save"</button>
      </footer>
    </form>
  </dialog.AlertDialog>
}
