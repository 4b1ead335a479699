// The notice that a change is waiting for room. A toast won't do, since this has to go once
// everything has been saved.
import ./vault

pub view Notice() {
  <div class="holder">
    if vault.shows_notice {
      <p class="unsaved" popover="manual" role="alert" on.mount={Window.show_above_modals(element)}>
        <span>"Your changes couldn't be saved on this device."</span>
        <button on.click={vault.dismiss_notice()}>"Dismiss"</button>
      </p>
    }
  </div>
}
