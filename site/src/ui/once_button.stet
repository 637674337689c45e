// A button for what can't be taken back. It ignores the second half of a double click, which would
// act on a morning that the player hasn't yet seen.
pub view OnceButton(children: view(), on.press, ...button) {
  <button on.click={if event.click_count < 2 { on.press() }} ...>
    children()
  </button>
}
