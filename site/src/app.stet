import widgets/tabs
import ./game
import ./links { RefusedLink }
import ./panels/builder { Builder }
import ./panels/chart { Chart }
import ./panels/drops { Drops }
import ./panels/orders { Orders }
import ./panels/outcome { Goals, Outcome, Stars }
import ./panels/record { RecordCard }
import ./panels/sound { BrowserSpeaker, Speaker }
import ./panels/transport { TallyBar, Transport }
import ./saving
import ./scene/stage { Stage }

with Speaker = BrowserSpeaker {}

view Page() {
  // With more in it than at first, the yard's sliders may be out of reach without scrolling.
  live is_long =
    game.site is :yard(_) and (game.posts.size > 3 or not game.scaffold.obstacles.is_empty())

  <main>
    <header>
      <h1>"Bricks Up the Scaffold"</h1>
      <tabs.Tabs
        id="jobs"
        aria-label="Jobs"
        items={game.sites}
        selected={game.site}
        on.select={game.choose(value)}
      >
        view label(site) {
          {site.title()}
          if site is not :yard(_) { <Stars count={saving.stars_on(site)}/> }
        }
      </tabs.Tabs>
    </header>
    <RefusedLink/>
    <tabs.Panel id="jobs" class="job" class.long={@is_long}>
      <p class="brief">{game.site.brief()}</p>
      <div class="shaft">
        <section class="site"><Stage/><Outcome/><Transport/><TallyBar/></section>
      </div>
      <section class="orders">
        if game.site is :yard(layout) { <Builder layout={layout}/> }
        <Orders/>
        if game.site is :yard(layout) { <RecordCard layout={layout}/> } else { <Goals/> }
      </section>
      <section class="report"><Chart/><Drops/></section>
    </tabs.Panel>
  </main>
}
