// A link to the afternoon that's just been played or made, for a friend to try.
import browser
import icons { Icon }
import widgets/toasts
import ../rules/afternoon { Afternoon }
import ../rules/code { encode }
import ../rules/round { Author, Round }

pub view ShareButton(round: Round) {
  <button on.click={await copy_link(round.author, round.afternoon)}>
    <Icon name={icons.link}/>
    "Dare a friend"
  </button>
}

pub fn copy_link(author: Author, afternoon: Afternoon) {
  query = match author {
    :pip(day, seed) => "day={day.name}&seed={seed}"
    :friend => "made={encode(afternoon)}"
  }

  link = "{window.location.origin}{window.location.pathname}?{query}"
  if await Clipboard.write(link) {
    toasts.show("Copied a link to this very afternoon.", kind: :success)
  } else {
    toasts.show("The link couldn't be copied. It's {link}", duration: 0s)
  }
}
