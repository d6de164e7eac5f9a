// The button that copies a made route's link.
import browser
import icons { Icon }
import widgets/toasts
import ../link { Link }

// A test's browser never refuses to copy, so a test puts one that does in this port.
pub port Copier {
  write(text: Str) within forever -> copied | refused
}

pub data BrowserCopier {}

pub BrowserCopier is Copier {
  fn write(self, text: Str) -> Copier.write {
    if await Clipboard.write(text) { :copied } else { :refused }
  }
}

pub view CopyLink(sent: Link) {
  // What the browser wouldn't copy, and the link that it was for.
  var refused: (Link, Text)? = none

  fn copy_out() {
    asked = copy sent
    whole = "{window.location.origin}{window.location.pathname}{asked.address()}"
    is_copied = await Copier.write(whole) is :copied
    @refused = if is_copied { none } else { (asked, whole) }
    if is_copied { toasts.show("Link copied.", kind: :success) }
  }

  <button class="copy" on.click={await copy_out()}><Icon name={icons.link}/>"Copy link"</button>
  if @refused is some((asked, whole)) and asked == sent {
    <label class="by-hand">
      "This browser wouldn't copy it. Copy the link by hand:"
      // Its keys move the selection, and mustn't reach the radio.
      <textarea
        readonly
        autofocus
        value={whole}
        on.mount={element.select()}
        on.keydown={event.stop_propagation()}
      ></textarea>
    </label>
  }
}
