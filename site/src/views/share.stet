// A link to the afternoon that's just been played or made, for a friend to try.
import icons { Icon }
import widgets/toasts
import ../rules/afternoon { Afternoon }
import ../rules/round { Author, Round }
import ../state/links

// It's a port so that a test can deny the page the clipboard.
pub port Copier {
  write(text: Text) within forever -> copied | refused
}

pub data BrowserCopier {}

pub BrowserCopier is Copier {
  fn write(self, text: Text) -> Copier.write {
    if await Clipboard.write(text) { :copied } else { :refused }
  }
}

pub view ShareButton(round: Round) {
  live link = link_to(round.author, round.afternoon)

  <button on.click={await @link.share()}>
    <Icon name={icons.link}/>
    "Dare a friend"
  </button>
  <Uncopied link={@link}/>
}

pub helper link_to(author: Author, afternoon: Afternoon) {
  // If the browser wouldn't copy the link, this is it.
  pub var uncopied: Text? = none

  task forget_old_link {
    restart on afternoon

    dismiss()
  }

  pub fn share() {
    address = links.address_of(author, afternoon)
    if await Copier.write(address) is :copied {
      dismiss()
      toasts.show("Copied a link to this very afternoon.", kind: :success)
    } else {
      @uncopied = address
      Window.scroll_into_view("uncopied")
    }
  }

  pub fn dismiss() { @uncopied = none }
}

// It has to stay while the link is written down, so it isn't a toast, which would cover the
// buttons.
pub view Uncopied(link: link_to) {
  if link.uncopied is some(address) {
    <div id="uncopied" class="uncopied light">
      <p role="alert">"The link couldn't be copied. It's " <b>{address}</b></p>
      <button on.click={link.dismiss()}><Icon name={icons.x}/>"Dismiss"</button>
    </div>
  }
}
