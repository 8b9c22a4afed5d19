// Asking for a hint.
part of app

// A coast's first hint costs stars, so it has to be asked for twice.
pub fn App.ask_for_hint(edit self) {
  if @attempt.is_won() { return }
  if @attempt.hints.is_empty() and @mode is not :warned {
    @mode = :warned
  } else {
    @attempt.take_hint()
    @mode = :playing
  }
}
