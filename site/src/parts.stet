// Small pieces that several screens draw.
import icons { Icon }

pub view EditButton(name: Str, on.click) {
  <button class="ghost icon small" aria-label="Edit {name}" on.click={on.click()}>
    <Icon name={icons.pencil}/>
  </button>
}

// The end of a dialog's form. Any children come first, away from Save.
pub view SaveOrCancel(on.cancel, children: view()) {
  <footer class="row">
    children()
    <button type="button" class="end" on.click={on.cancel()}>"Cancel"</button>
    <button class="primary">"Save"</button>
  </footer>
}
