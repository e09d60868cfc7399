# Bricks Up the Scaffold

The treadwheel crane has broken, so the masons have to toss bricks up the cathedral by hand. This
is a puzzle in five jobs, on one web page of HTML and SVG. It's written in Stet, whose pages are
experimental, and has been tried only in Chromium.

Drag the knob at the top of each arc into the next mason's ring, or set the angle and strength with
the sliders. The band on an arc is where the brick is slow enough to catch. Set the pace, and start
a load of twenty. The arcs show only a fresh arm's throw, so it takes a load to learn who tires and
who can't keep up. The chart shows where the relay jammed, and the table replays any drop.

    stet run --watch    # serves it at http://127.0.0.1:8080
    stet test           # some of the tests need Chromium
    stet prove

## The rules

These are **proved**, for any scaffold and any plan:

- Bricks waiting, held, airborne, laid and dropped always total twenty, and a brick that's laid or
  dropped stays that way.
- A mason never holds two bricks.
- A mason catches a brick only if it's within reach and slow enough, their hands are empty, and
  they've had their time to turn back. If all of that is so, and nothing is in the way, they do
  catch it.
- A brick that hasn't hit anything isn't given up while it could still come within reach.
- Every drop has a label that's true of its flight, as in the table below. Whether a brick touches
  a beam or the bell is only tested.
- A throw gets weaker, both across and up, with each earlier throw that it's told of. Counting
  those throws is only tested.
- Recording a score never loses a star.

| Label | What happened |
|-|-|
| Hands full, Still turning | The brick was in reach and slow, and this is what the catcher was doing at their last chance |
| Hit a beam, Hit the bell | It was stopped before any chance to catch it |
| Too fast | It came within reach, but was never slow enough there |
| Thrower tired | It never came within reach, and the same throw by a fresh arm could have been caught |
| Went over | It missed, not from tiredness, and passed above the hands |
| Too low | Likewise, but it passed under the hands or never rose to the ring |
| Fell short | Likewise, but it rose high enough and came down too soon |

The proofs say nothing of a sum that overflows, which would panic. The five jobs' numbers are far
from that.

These are **only tested**: that a throw leaves at the angle and strength that were set, how long a
mason holds a brick, the pace, that a load ends, that every job can be won with three stars, winding
a load back, saving, and all that the page draws and says. Nobody has listened to the sound. The
tests check only when each note is due.

## What the brief left open

- The player also sets the pace, since that's what makes or clears a jam. Hob lifts no brick until
  he's free, so his hardest throws can make the fastest paces a little slower.
- The last mason lays bricks, and so has no angle or strength.
- A harder throw takes a longer wind-up. Each throw costs a fixed share of a fresh arm's speed, and
  arms recover only between loads.
- Where two labels would be true, the one that's higher in the table is given. So a tired throw
  that sinks into a beam has hit a beam.
- Only the dark timbers and the bell stop a brick. It flies in front of everything else.
- A brick counts as dropped from the moment that it's lost, though it's still drawn falling.
- Nothing is random. Changing the plan calls off a load, but leaves its trails and its chart.
- All five jobs are open from the start. Plans, best scores and the sound setting are kept in the
  browser.

## The code

It's all in site/src. rules/ has the simulation, in whole numbers, with its claims: start at
relay.stet and cause.stet. game.stet has the page's state, scene/ draws the picture, and panels/
has the controls, the chart and the table.

The page uses Stet's look, icons, tabs and data table. It leaves out dialogs and toasts, since a
load's result has to stay in view while the player aims. It leaves out tooltips, since the masons'
traits should show on a phone too, and shortcuts, since every control is an ordinary button or
slider. Stet has no part for charts.
