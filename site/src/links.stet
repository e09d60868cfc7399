// A challenge travels after the "#" in the page's own address, which no server ever sees.
import browser
import icons { Icon }
import router
import ./game
import ./rules/challenge { Challenge }
import ./rules/link { Refusal, link_data, read_link }

const marker = "challenge="

var refusal: Refusal? = none

fn own_address() -> Text { router.url.cut('#').0 }

pub fn link_to(challenge: Challenge) -> Text {
  "{window.origin}{own_address()}#{marker}{link_data(challenge)}"
}

// The link is taken out of the address, or a reload would open it again over a later challenge.
task open_links {
  restart on router.fragment()

  fragment = router.fragment()
  data = fragment.strip_prefix(marker) else return
  open(data)
  router.replace(Href.on_this_site(own_address()) else "/")
}

fn open(data: Str) {
  challenge = read_link(data) catch why {
    @refusal = why
    return
  }

  @refusal = none
  game.open_challenge(challenge)
}

pub view RefusedLink() {
  if @refusal is some(refusal) {
    <div class="alert danger" role="alert">
      <p>"{refusal.reason} Nothing has changed."</p>
      <button class="ghost icon small" aria-label="Dismiss" on.click={@refusal = none}>
        <Icon name={icons.x}/>
      </button>
    </div>
  }
}
