// A link to the afternoon that's just been played, for a friend to try.
import browser
import icons { Icon }
import widgets/toasts
import ../rules/round { Round }

pub view ShareButton(round: Round) {
  <button on.click={await copy_link(round)}>
    <Icon name={icons.link}/>
    "Dare a friend"
  </button>
}

fn copy_link(round: Round) {
  link = "{window.location.origin}{window.location.pathname}?day={round.day.name}&seed={round.seed}"
  if await Clipboard.write(link) {
    toasts.show("Copied a link to this very afternoon.", kind: :success)
  } else {
    toasts.show("The link couldn't be copied. It's {link}", duration: 0s)
  }
}
