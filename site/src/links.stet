// Links that carry a design. The whole floor is in the link, so nothing is sent to a server.
import browser
import router
import widgets/dialog
import ./blueprint { Blueprint }

const prefix = "plan="

// The code of the design in the page's own address.
pub live code: Text? = router.fragment().strip_prefix(prefix).map(rest => Text(rest))

// Takes the design out of the address, so that Back returns to it but a reload doesn't.
pub fn leave() {
  if @code is not none { router.push("/") }
}

// Takes it out of the tab's history too.
pub fn forget() {
  if @code is not none { router.replace("/") }
}

// The clipboard is behind a port, so that a test can have it refuse.
pub port Copier {
  put(text: Str) within forever -> copied | refused
}

pub data BrowserCopier {}

pub BrowserCopier is Copier {
  fn put(self, text: Str) -> Copier.put {
    if await Clipboard.write(text) { :copied } else { :refused }
  }
}

// The design whose link was copied in the last few seconds.
pub var just_copied: Blueprint? = none

var uncopied: Text? = none

pub action share(take design: Blueprint) {
  skip if running

  link = "{window.location.origin}{window.location.pathname}#{prefix}{design.code()}"
  if await Copier.put(link) == :copied { announce(design) } else { @uncopied = link }
}

action announce(take design: Blueprint) {
  restart if running

  @just_copied = design
  await sleep(5s)
  @just_copied = none
}

// The link is in a field, since a keyboard can't select plain text.
pub view UncopiedLink() {
  if @uncopied is some(link) {
    <dialog.Dialog aria-label="Copy the link" on.close={@uncopied = none}>
      <form on.submit={@uncopied = none}>
        <p>"This browser wouldn't copy the link, so here it is."</p>
        <input aria-label="Link" readonly autofocus value={link} on.mount={element.select()}/>
        <footer><button>"Done"</button></footer>
      </form>
    </dialog.Dialog>
  }
}
