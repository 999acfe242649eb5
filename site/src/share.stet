// The button that copies a room's link.
import browser
import icons { Icon }
import router
import ./game

pub view CopyLink() {
  // The link, once the browser has refused to copy it.
  var by_hand: Text? = none

  action copy_link() {
    restart if running

    claim never uses Storage
    claim before game.announce(words) { words != "Link copied." or Copier.write returned :copied }

    address = "{window.origin}{router.url}"
    if await Copier.write(address) is :copied {
      @by_hand = none
      game.announce("Link copied.")
    } else {
      @by_hand = address
      game.announce("This browser wouldn’t copy the link. It’s on the chalkboard, to copy by hand.")
      Window.focus("link")
    }
  }

  <button class="small chalked" on.click={copy_link()}><Icon name={icons.link}/>"Copy link"</button>
  if @by_hand is some(address) {
    <textarea
      id="link"
      aria-label="Link to this room"
      readonly
      value={address}
      on.mount={element.select()}
    ></textarea>
  }
}

// A test's browser never refuses to copy, so a test refuses in this one's place.
pub port Copier {
  write(text: Str) within forever -> copied | refused
}

pub data BrowserCopier {}

pub BrowserCopier is Copier {
  fn write(self, text: Str) -> Copier.write {
    if await Clipboard.write(text) { :copied } else { :refused }
  }
}
