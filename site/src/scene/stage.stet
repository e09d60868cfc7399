// The picture of the building site, from the back to the front.
import ../game
import ./backdrop { Ground, Nave, Sky, Tower, Town }
import ./bricks { LooseBricks, Pile, Wall }
import ./figure { Figure }
import ./frame { Spot, summit_of }
import ./grips { Bodies, Grips }
import ./guides { Arcs, Rings }
import ./handle { Handle }
import ./pose { pose_of }
import ./traces { DropLabels, Trails }
import ./woodwork { BrokenCrane, Hazard, Staging }

live frame = grips.frame
live summit = summit_of(game.scaffold)

pub view Stage() {
  <svg
    id="stage"
    class="stage job-{game.site.name()}"
    viewBox={@frame.view_box()}
    preserveAspectRatio="xMidYMax meet"
    style.--laptop-pixel="{@frame.pixel()}px"
    role="img"
    aria-label="The scaffold at the {game.site.name()}"
  >
    <Sky frame={@frame}/>
    <Town/>
    <Nave frame={@frame}/>
    <BrokenCrane/>
    <Tower summit={@summit}/>
    for i in 1..game.scaffold.throwers() { <Staging feet={Spot.of(game.scaffold.masons[i].feet)}/> }
    <Ground/>
    for i, obstacle in game.scaffold.obstacles key i {
      <Hazard obstacle={obstacle} tick={game.time.to_int_clamped()}/>
    }
    <Pile/>
    <Wall summit={@summit}/>
    if game.traces is some(traces) { <Trails traces={traces}/> }
    <Rings/>
    <Masons/>
    if game.mode != :playing { <Arcs/> }
    <LooseBricks/>
    if game.traces is some(traces) and game.mode != :planning {
      <DropLabels traces={traces} frame={@frame}/>
    }
    if game.mode != :playing {
      if game.site is :yard(layout) { <Bodies layout={layout}/> }
      for thrower in 0..game.plan.aims.size {
        <Handle key={game.site.name()} thrower={thrower} frame={@frame}/>
      }
      if game.site is :yard(layout) { <Grips layout={layout}/> }
    }
  </svg>
}

view Masons() {
  for i, post in game.posts key i {
    mason = game.scaffold.masons[i]
    <Figure
      worker={post.worker}
      feet={Spot.of(mason.feet)}
      pose={pose_of(game.relay, i, game.time)}
      vigor={mason.vigor(game.relay.throws[i])}
    />
  }
}
