// Nothing calls these functions, which are here to be proved. A claim can't push a button, so each
// pushes any series of them, and claims that its rule then holds.
part of panel

// Once a button is pushed, every answer obeys it, whatever is pushed next and whenever the
// controller asks. Only a pause can be lifted, and only by resume.
pub fn is_button_kept(
  take controls: Controls,
  button: Button,
  later: [Button],
  cycle: Int,
  seconds_stood: Int,
) -> Bool {
  claim result

  controls.push(button)
  for next in later { controls.push(next) }
  orders = controls.orders(cycle, seconds_stood)
  match button {
    :stop => orders.is_stopped
    :halt => orders.is_halted
    :pause => orders.is_paused or later.has(:resume)
    :resume => true
  }
}

// Once the operator has been told that the press is still, every answer says pause until resume is
// pushed.
pub fn is_stillness_kept(
  take controls: Controls,
  later: [Button],
  cycle: Int,
  seconds_stood: Int,
) -> Bool {
  claim result

  if not controls.take_new_pause() { return true }
  for next in later { controls.push(next) }
  controls.orders(cycle, seconds_stood).is_paused or later.has(:resume)
}
