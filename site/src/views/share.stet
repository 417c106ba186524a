// A link to the afternoon that's just been played or made, for a friend to try.
import browser
import icons { Icon }
import widgets/toasts
import ../rules/afternoon { Afternoon }
import ../rules/code { encode }
import ../rules/round { Author, Round }

// It's a port so that a test can deny the page the clipboard.
pub port Copier {
  write(text: Text) within forever -> copied | refused
}

pub data BrowserCopier {}

pub BrowserCopier is Copier {
  fn write(self, text: Text) -> Copier.write {
    if await Clipboard.write(text) { :copied } else { :refused }
  }
}

pub view ShareButton(round: Round) {
  <button on.click={await copy_link(round.author, round.afternoon)}>
    <Icon name={icons.link}/>
    "Dare a friend"
  </button>
}

pub fn copy_link(author: Author, afternoon: Afternoon) {
  query = match author {
    :pip(day, seed) => "day={day.name}&seed={seed}"
    :friend => "made={encode(afternoon)}"
  }

  link = "{window.location.origin}{window.location.pathname}?{query}"
  if await Copier.write(link) is :copied {
    toasts.show("Copied a link to this very afternoon.", kind: :success)
  } else {
    toasts.show("The link couldn't be copied. It's {link}", duration: 0s)
  }
}
