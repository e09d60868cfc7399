# Bricks Up the Scaffold

The treadwheel crane has broken, so the masons have to toss bricks up the cathedral by hand. This
is a puzzle in five jobs and a yard, on one web page of HTML and SVG. It's written in Stet, whose
pages are experimental, and has been tried only in Chromium.

Drag the knob at the top of each arc into the next mason's ring, or set the angle and strength with
the sliders. The band on an arc is where the brick is slow enough to catch. Set the pace, and start
a load of twenty. The arcs show only a fresh arm's throw, so it takes a load to learn who tires and
who can't keep up. The chart shows where the relay jammed, and the table replays any drop.

    stet run --watch    # serves it at http://127.0.0.1:8080
    stet test           # some of the tests need Chromium
    stet prove

## The result and its advice

In a window 1,152 px wide or more, a load's result lies on the sky. In a narrower one, in the yard,
or where a challenge has something in that corner, it has a room under the picture, which is kept
for it between loads.

- A late load is told to allow less time just when the same aims would lay all twenty sooner at some
  faster pace. Otherwise it's told that a faster pace won't help, and to change the aims. Either way
  it's given the mortar's time and the slowest mason.
- "Too fast" is told to throw more steeply just when the first of the bricks that the advice counts
  is too fast even at its highest tick. Otherwise it's told to bring that top into the ring.

These must always hold:

- No dial, field or button moves in the window because a load's result comes or goes, at any size or
  scroll. So the page always goes on for a window's height below its controls, even with no table.
- The player is told to quicken the pace only when that can lay twenty sooner.

## The yard and challenges

The yard is for jobs of your own. Drag the masons, the timbers and the bell, or type their places in
whole centimeters. Loads play as on any job, with no stars and no mortar.

- Hob is first and Hugh is last, with any of the other four between them, once each. A mason's
  *step* from the one before is 200 to 400 right and 0 to 350 up. Masons keep their steps and aims
  as others come, go or change places. A newcomer goes just before Hugh, at 280/220, aiming 60°/56.
- There may be three timbers, 20 to 200 on a side, and one bell, which comes back every 1.6 to 3.0 s
  in steps of 0.2. They go up to 2,000 right of Hob's feet and 2,000 up, and may overlap anything.
- A thrower's card says "No aim lasts the load" if none is on target for all twenty throws.
- Changing the layout calls off the load, and clears its trails, chart and table.
- The yard keeps one *record*: a layout, and the plan that laid twenty on it. Laying twenty on
  another layout, or faster on the same one, replaces it.
- "Back to my record" puts back the record's layout and plan. It doesn't ask, and can't be undone.
  If only the plan changes, the result goes, but the trails, the chart and the table stay.
- While the layout is the record's, "Copy a challenge" copies a link that carries the record. It
  opens as a seventh tab, whose stars don't count toward the fifteen.
- The link also carries "Mortar sets at", in whole seconds from 30 to 120. If that's empty, the
  mortar sets at the tick when the maker's plan finishes. A load that ends on the mortar's tick is
  in time. The field keeps its number through reloads and changes of layout, plan or record, and
  changing it calls off no load.
- **The time can't be earlier than the record,** since nothing would show that the challenge can be
  won. The field keeps such a number, but no link can be copied, and the card says what would do.
- The page keeps one challenge, with the player's plan and best, until a different one is opened. A
  link that differs only in its time keeps both. The time last opened holds, in every tab that's on
  that challenge, and the best's stars are counted by it, up or down.
- If a link brings back the challenge that its tab is still showing, that tab's plan is kept, unless
  another tab has made one for it since. A best from before the other challenge was opened is lost.
- A link that can't be read, breaks a limit or doesn't lay twenty by its own mortar's time is
  refused, and changes nothing.
- On a laptop, the picture stays in view while any mason is aimed. With four masons or more, a
  timber or the bell, it follows the controls down the page, and the chart and the table come after.

These must always hold:

- Any challenge that opens can be won with three stars.
- A link carries the time that its field shows once it's copied.
- Everyone who opens the same link gets the same mortar time, after a reload too.
- Links and saves from before times could be chosen open with the times, plans and stars they had.
- On every layout, the rules hold as on the five jobs, and every fall lands before the picture
  stops.
- Nothing done in the yard or by a link changes the five jobs' plans or stars.

## Limits

- **The rules look only at ticks.** So a brick can clip a beam's corner by up to 2 cm and be caught,
  though the one before it hit. That's one catch in twelve over the two upright posts. Likewise a
  brick is "Too fast" if it was catchable only between two ticks, and a falling one can graze a
  corner without a bounce. This stays, so that a plan that wins goes on winning.
- **Two tabs on one job each keep their own plan,** and the last to change it is the one that's
  saved. So one nudge in an old tab replaces the plan that another saved, though never its stars.
  The same goes for the yard's layout, though not its record.
- **A tab that's on a challenge stays on it** when another tab opens a different one. It can still
  be played there, but nothing more of it is saved until its link is opened again. If that's done
  in another tab, the first tab's plan is saved only at its next change.
- **Two tabs that save at the same moment may lose one change.**
- **Sending a friend more time can wipe their plan and stars,** if the record has changed since.
- **On a phone, the times under a slow load's chart can run together.**
- **A refused link's message is out of sight** if the page is scrolled down.
- **A double click on a timber's × removes two timbers,** and that can't be undone.
- **A mortar time is kept only after Enter, or once the field is left,** so a reload can lose it.
- **A save that's cut short loses the five jobs' stars,** and the page doesn't say so.
- **On a phone, a swipe that starts on the picture doesn't scroll the page.**

## The rules

A load moves in ticks, fifty to a second. A throw is *on target* if a free catcher would get it,
leaving the bell aside. An aim is *worn out* once it has been on target in this load, and won't be
again, even if the mason gets to throw all twenty.

These are **proved**, for any scaffold and any plan:

- Bricks waiting, held, airborne, laid and dropped always total twenty, and a brick that's laid or
  dropped stays that way.
- A mason never holds two bricks.
- A mason catches a brick only if it's within reach and slow enough, their hands are empty, and
  they've had their time to turn back. If all of that is so, and nothing is in the way, they do
  catch it, unless they take another in the same tick.
- A mason keeps a brick for just a turn and then a wind-up or the laying, and needs just one turn
  after it. The first mason lifts a brick as soon as he's free and the pace allows.
- A brick in the air moves along its arc at every tick. It's stopped at the first tick that finds
  it within its own radius of a beam or the bell.
- A brick that hasn't hit anything isn't given up while it could still come within reach.
- Each throw is a fresh arm's throw with that mason's aim, less a share for each brick that they've
  thrown before. So it's weaker than their last, both across and up.
- Every drop has a label that's true of its flight, as in the table below.
- A mason's first throw is never put down to tiredness. Nor is a brick that came within reach or hit
  something, if they go on to deliver a later one.
- Once a mason has delivered a brick, no later one of theirs is labeled "Went over", "Too low" or
  "Fell short". Once their aim is worn out, none is labeled "Too fast" or "Hit a beam" either.
- A dropped brick bounces at the first tick that finds it touching a beam or the bell, even if it
  was already lost. It has no bounce only if it reaches the ground untouched.
- A load's playback doesn't end until every dropped brick has come down to the ground.
- The list behind the chart and the table has every drop so far, once, and no others. It counts
  them rightly by thrower and cause, and the "worst link" is a pair of masons who lost the most.
- The search behind "allow less time" succeeds just when some faster pace lays twenty sooner with
  the same aims.
- Recording a score keeps the better one. Neither that, nor saving a plan or the choice of job, ever
  loses a star. Saving a plan leaves the other jobs' plans as they were.

These are **proved** of the yard and of challenges:

- Each mason stands at their step from the one before. However the layout changes, a mason who stays
  keeps their aim, and a newcomer aims 60°/56.
- The search behind "No aim lasts the load" finds an aim just when there's one that's on target for
  all twenty throws.
- A layout and a plan can be a record just when that plan lays twenty there, and the record's time
  is that load's. Every challenge is made from such a record.
- A record isn't replaced by a load on its own layout that's no faster. With the same timbers in
  another order, that's only tested.
- A mortar time from 30 to 120 s can be chosen just when it's no earlier than the record.
- On any challenge, the maker's plan earns three stars. Another load does just when it lays twenty
  by the chosen time, or by the maker's if none was chosen.
- Opening the challenge that's already saved changes only its time. A different one is saved with no
  plan and no best. Either way, the saved time is then the link's.
- Putting back a tab's plan after that changes nothing else. It's saved if there's no plan, and
  replaces none but the starting one.
- A score is saved only to the challenge where it was made, and never replaces a best that earns
  more stars, whatever the mortar's time. That saving a score or a plan leaves that time alone is
  only tested.

What each label means:

| Label | What happened |
|-|-|
| Hands full, Still turning | The brick was in reach and slow, and this is what the catcher was doing at their last chance |
| Hit the bell | It was stopped by the bell before any chance to catch it |
| Hit a beam | Likewise by a beam, and the aim wasn't worn out |
| Too fast | It came within reach, but was never slow enough there, and the aim wasn't worn out |
| Thrower tired | It hit a beam or was too fast, and the aim was worn out. Or it hit nothing and never came within reach, and one of the thrower's earlier throws was on target |
| Went over | It missed, not from tiredness, and passed above the hands |
| Too low | Likewise, but it passed under the hands or never rose to the ring |
| Fell short | Likewise, but it rose high enough and came down too soon |

The proofs **stop** here:

- Like the rules, they look only at ticks. To a beam the brick is a square, and to the bell it's a
  circle.
- The last three labels take the catcher to be ahead of the thrower. That's proved of every layout,
  and a test checks it of the five jobs.
- What has to happen in a tick is proved of one tick. That the page plays a load by those ticks and
  nothing else is only tested.
- They say nothing of a sum that overflows, which would panic. The five jobs' numbers, and the
  yard's, are far from that.
- The rules about stars, plans, records and challenges are proved of each change to a save, once
  it has been read, and with one tab saving at a time. That the page makes those changes when it
  should, and shows what's saved, is only tested.

These are **checked as the page runs**: that angles, strengths, paces and chosen times are in range,
saved ones included, that a load's plan has an aim for each thrower, and that a layout keeps to the
yard's limits, whether it was built, saved or sent.

These are **only tested**:

- What the claims take from the code: that a fresh throw leaves at the angle and strength that were
  set, where a mason's hands are, how long a wind-up and the laying take, and the bell's path.
- That a load in the yard or on a challenge has the layout's masons, timbers and bell, each where
  the layout puts it.
- The words and the color for each cause, which are read back from the table, the chart and the
  picture, and the advice that goes with it. The advice on pace and steepness is compared with the
  plain version of the rules, on the five jobs.
- The history of holds and throws that the chart draws. Whole loads, on the five jobs and on
  generated layouts, are compared with a second, plain version of the rules, in rules/model.tests.
- That a load ends, and that its last brick is drawn as landed when the picture stops.
- That a dropped brick and its label are drawn along its arc up to the bounce, and back and down
  from there.
- What earns each star, apart from a challenge's third, and that every job can be won with three.
- Reading a save. A damaged value loses only the plan or the score that it's in, but if the save
  isn't JSON at all, the page starts afresh. Either way, the old text is set aside in the browser.
  The yard's layout, plan, record and chosen time, and the challenge, are each saved apart.
- That nothing done in the yard or by a link changes the five jobs' plans or stars.
- Writing and reading a link, dragging, and that masons keep their steps as others come and go.
- That a chosen time gets from the field to the link, and from there to the goals, the chart, the
  advice, other tabs and the next visit. That older links and saves open as they did.
- That no control moves as a result comes or goes, in six windows at five scrolls each, and that the
  longest results fit their room. The table's own buttons still come, go and shift with its drops.
- Rounding what's typed in each number field.
- That the picture shows the whole layout and stays in view at 1366×768, and that the page fits a
  phone.
- The forecast, how close each drop came, winding a load back, saving, and the rest of what the
  page draws and says, such as the wall rising.

Nobody has listened to the sound. The tests check which notes are played, and that none is while
the sound is off.

## What the brief left open

- The player also sets the pace, since that's what makes or clears a jam. Hob lifts no brick until
  he's free, so his hardest throws can make the fastest paces a little slower.
- The last mason lays bricks, and so has no angle or strength.
- A harder throw takes a longer wind-up. Each throw costs a fixed share of a fresh arm's speed, and
  arms recover only between loads.
- Where two labels would be true, the one that's higher in the table is given. So a tired throw
  that sinks into the bell has hit the bell.
- Only the dark timbers and the bell stop a brick. It flies in front of everything else.
- A brick counts as dropped from the moment that it's lost, though it's still drawn falling. If it
  then meets a timber or the bell, it's drawn bouncing off, with no new sound and no change to its
  label or its time. After its one bounce, any brick falls in front of everything.
- Nothing is random. Changing the plan calls off a load, but leaves its trails and its chart.
- All five jobs are open from the start, and fifteen stars in any order finish the cathedral. Plans,
  best scores and the sound setting are kept in the browser.

In the yard:

- A brick that meets a timber and the bell in the same tick has hit the bell.
- "No aim lasts the load" goes by *on target*, so it counts timbers, and not the bell or the pace.
- A mason who's removed and added again is a newcomer. The order of the timbers makes no difference
  to whether a layout is the record's.
- A number that's typed is rounded to the nearest whole one, halves up, and then stops at the
  limits, as a drag does. A link whose time isn't whole is refused.
- The picture holds still under a drag until the layout outgrows it, and is fitted again afterward.
- A load's result is in hundredths, as on a challenge. The clock and the table keep their tenths.
- A record is set once its load has been watched or skipped to the end, as stars are.
- A link holds a layout, a plan and any chosen time. The plan is out of sight but isn't secret,
  since the page has to play it. Two links are the same challenge if both layout and plan are the
  same. So a link with no time puts the kept challenge back to its maker's, and a link that's copied
  after a new record is a different challenge.
- Opening the challenge in hand with another time leaves its load on show, and counts its stars
  again.
- If a kept challenge's time is damaged, it goes by its maker's until the link is opened again.
- A link is taken out of the address once it's been read, and a reload comes back to the last tab.

## The code

It's all in site/src. rules/ has the simulation, in whole numbers, with its claims: start at
relay.stet, laws.stet and cause.stet, or for the yard at layout.stet and record.stet. game.stet has
the page's state, saving.stet keeps it between visits, and links.stet opens a challenge. scene/
draws the picture, and panels/ has the controls, the chart and the table.

The page uses Stet's look, icons, tabs and data table, and its sortable list and dragging in the
yard. It leaves out dialogs and toasts, since a load's result has to stay in view while the player
aims, and a link's refusal has to go when a good link is opened. It leaves out tooltips, since the
masons' traits should show on a phone too, and shortcuts, since every control is an ordinary button,
slider or field. It leaves out zoomable, since the picture always shows the whole layout. Stet has
no part for charts.
