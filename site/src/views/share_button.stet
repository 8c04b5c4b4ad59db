// Copies a link to the tuning.
import browser
import icons { Icon }
import router
import widgets/toasts
import ../state/address
import ../state/tuning

action copy_link() {
  skip if running

  // The address lags a moment behind the controls.
  address.show(tuning.setting)
  if await Clipboard.write(window.origin + router.url) {
    toasts.show("Copied a link to this tuning.", kind: :success)
  } else {
    toasts.show("Your browser wouldn't copy it, but the address bar has the link.", kind: :warning)
  }
}

pub view ShareButton() {
  <button class="ghost" aria-label="Copy link" on.click={copy_link()}>
    <Icon name={icons.link}/><span class="wide-only">"Copy link"</span>
  </button>
}
