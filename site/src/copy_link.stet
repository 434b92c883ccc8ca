import icons { Icon }
import widgets/toasts
import ./address { link_to }
import ./game

pub view CopyLinkButton() {
  <button class="small" disabled={not game.tenure.has_begun()} on.click={copy_link()}>
    <Icon name={icons.link}/>"Copy a link to this year"
  </button>
}

action copy_link() {
  skip if running

  if await Clipboard.write(link_to(game.choices)) {
    toasts.show("Link copied.", kind: :success)
  } else {
    toasts.show("This browser wouldn’t copy it. The address bar has the link too.", kind: :warning)
  }
}
