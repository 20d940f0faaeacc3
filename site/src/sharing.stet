// Keeps the address in step with the greeting, so that a link or a reload serves it again.
import browser
import icons { Icon }
import router
import widgets/toasts
import ./greeting { Greeting }
import ./kitchen

task write_address {
  restart on kitchen.current

  update_address_soon()
}

// Browsers limit how often a page may change its address, so changes that come close together share
// one write. A later change doesn't put that off.
action update_address_soon() {
  skip if running

  await sleep(400ms)
  if Greeting.from_fragment(router.fragment()) != kitchen.current { update_address() }
}

// A second link that's opened in the same tab doesn't reload the page.
task follow_address {
  restart on router.fragment()

  if router.arrival is :pushed | :back_forward {
    kitchen.serve(Greeting.from_fragment(router.fragment()))
  }
}

fn update_address() { router.replace(kitchen.current.link()) }

action copy_link() {
  skip if running

  update_address()
  if await Clipboard.write(window.location.href) {
    toasts.show("Link copied. Send it to a friend!", kind: :success, duration: 3s)
  } else {
    toasts.show("This browser wouldn't copy it. The link is in the address bar.", kind: :warning)
  }
}

pub view CopyLink() {
  <button class="primary" on.click={copy_link()}><Icon name={icons.link}/>"Copy link"</button>
}
