import browser
import icons { Icon }
import widgets/toasts
import ./game

pub view ShareButton() {
  <button class="small" disabled={not game.tenure.has_begun()} on.click={copy_link()}>
    <Icon name={icons.link}/>"Copy a link to this year"
  </button>
}

action copy_link() {
  skip if running

  here = window.location
  link = "{here.origin}{here.pathname}?{game.query}#office"
  if await Clipboard.write(link) {
    toasts.show("Link copied.", kind: :success)
  } else {
    toasts.show("This browser wouldn’t copy it. The address bar has the link too.", kind: :warning)
  }
}
