// Sending the shell on the bench to a friend, and receiving one.
import browser
import router
import widgets/dialog
import widgets/toasts
import ./bench
import ./link
import ./swapping

// A test's browser never refuses to copy, so a test that needs it to puts a fake behind this.
pub port Copier {
  write(text: Str) within forever -> copied | refused
}

pub data BrowserCopier {}

pub BrowserCopier is Copier {
  fn write(self, text: Str) -> Copier.write {
    if await Clipboard.write(text) { :copied } else { :refused }
  }
}

// The count of the bench's changes when a friend's shell was put there.
var arrival: Int? = none

pub live is_from_friend = @arrival == bench.changes

// Opens the link in the address bar, and returns whether that put a shell on the bench.
pub fn receive() -> Bool {
  code = router.fragment()
  if code.is_empty() { return false }

  // If the link stayed there, a reload would put its shell back over any later sewing.
  router.replace("#")
  @arrival = none
  work = link.work_in(code) else {
    complain()
    return false
  }

  complain.stop()
  swapping.swap_for(work)
  @arrival = bench.changes
  true
}

// This waits to be seen, or the shell that's on the bench might be taken for the friend's.
action complain() {
  restart if running

  _ = await toasts.show_with_button(
    "That link doesn't hold a shell.",
    "All right",
    kind: :error,
    duration: 0s,
  )
}

// The page's own address, with no shell in it.
fn home() -> Text { window.origin + router.url.cut('#').0 }

pub view Share(on.close) {
  // This stays as it is while it's being copied, though the cobbler or another tab may sew on.
  var address = "{home()}#{link.code_for(bench.shell, bench.pattern)}"
  var answer = ""

  action copy_link() {
    skip if running

    if await Copier.write(@address) is :copied {
      @answer = "Copied"
    } else {
      @answer = "This browser wouldn’t copy it. Select the link and copy it by hand."
      Window.focus("link")
    }
  }

  <dialog.Dialog aria-label="Share this shell" on.close={on.close()}>
    <h2>"Share this shell"</h2>
    <p class="note">
      "Whoever opens this link finds the shell on their bench, as it is now. It’s all in the link, so nothing is uploaded."
    </p>
    <label>
      "Link"
      <input
        id="link"
        readonly
        value={@address}
        on.mount={element.on_focus(_ => element.select())}
      />
    </label>
    <p class="answer" role="status">{@answer}</p>
    <footer>
      <button on.click={on.close()}>"Close"</button>
      <button class="act" autofocus on.click={copy_link()}>"Copy link"</button>
    </footer>
  </dialog.Dialog>
}
