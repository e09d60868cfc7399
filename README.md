# Bricks Up the Scaffold

The treadwheel crane has broken, so the masons have to toss bricks up the cathedral by hand. In this
puzzle, you set their throws so that each brick reaches the next pair of hands at the quiet top of
its arc. There are five jobs to win, and a yard where you can build your own and send it to a
friend.

The game is one web page of HTML and SVG. It's written in Stet, whose pages are experimental, and
has been tried only in Chromium.

    stet run --watch    # serves it at http://127.0.0.1:8080
    stet test           # some of the tests need Chromium
    stet prove

## How to play

Drag the knob at the top of each arc into the next mason's ring, or set the angle and strength with
the sliders. The band on an arc is where the brick is slow enough to catch. Then set the pace, which
is the least time between bricks, and start a load of twenty. Your aims and pace are your *plan*.

| Stars | What earns them |
|-|-|
| ★ | You lay at least 12 bricks. |
| ★★ | You lay all 20. |
| ★★★ | You lay all 20 by the time that the mortar sets, which is 40 s on the porch. |

The arcs show only a fresh arm's throw. Each throw costs a fixed share of that speed until the load
ends, a harder throw takes a longer wind-up, and a catcher needs time to turn around. So it takes a
load to learn who tires and who can't keep up. The result then gives advice, the chart shows where
the relay jammed, and the table replays any drop. Nothing is random.

All five jobs are open from the start, and fifteen stars finish the cathedral. The browser keeps
your plans, your best scores and the sound setting, and a reload comes back to where you were.

### An example: three stars on the porch

1. On your first visit, click **Skip to the end**. The result is "0 of 20 laid in 49.0 s", and it
   says "Agnes threw 20 bricks too low for Hugh. Raise the top of the arc."
2. Set Agnes's angle to 70° and her strength to 74%, and skip to the end again. The result is "20 of
   20 laid in 50.4 s", for two stars. It says "The mortar set at 40 s, so allow less time between
   bricks. Agnes is the slowest, at 1.78 s a brick."
3. Set Hob to 68° and 73%, Agnes to 67° and 72%, and the pace to 1.8 s, and skip to the end. The
   result is "20 of 20 laid in 38.9 s", for three stars.

### Why a brick is dropped

A throw is *on target* if a free catcher would get it, leaving the bell aside. An aim is *worn out*
once it has been on target in this load, and won't be again, even if the mason throws all twenty.
Where two labels would be true, the higher one is given.

| Label | What happened |
|-|-|
| Hands full, Still turning | It was in reach and slow, and this is what the catcher was doing at their last chance. |
| Hit the bell | The bell stopped it before there was any chance to catch it. |
| Hit a beam | A beam did so, and the aim wasn't worn out. |
| Too fast | It came within reach but was never slow enough there, and the aim wasn't worn out. |
| Thrower tired | It hit a beam or was too fast, and the aim was worn out. Or it hit nothing and never came within reach, and an earlier throw was on target. |
| Went over | It missed, not from tiredness, and passed above the hands. |
| Too low | It missed, not from tiredness, and passed under the hands or never rose to the ring. |
| Fell short | It missed, not from tiredness, and rose high enough but came down too soon. |

### The yard and challenges

The yard has no stars and no mortar. Drag the masons, the timbers and the bell to make a *layout*,
or type their places in centimeters. When you lay all twenty, that layout and plan become your
*record*. Laying twenty on another layout, or faster on the same one, replaces it.

**Back to my record** puts back the record's layout and plan. If only the plan changes, the result
goes, but the trails, the chart and the table stay. If the layout changes, they go too.

While the layout is the record's, **Copy a challenge** copies a link. Your friend gets it as a
seventh tab, whose stars don't count toward the fifteen. Their mortar sets at your record's time,
unless you give them 30 to 120 whole seconds in **Mortar sets at**.

## The rules that must always hold

These hold on every job, layout and challenge.

1. The bricks waiting, held, airborne, laid and dropped always total twenty.
2. A mason holds at most one brick, and catches only when free, and only one that's in reach and
   slow enough.
3. Every drop has a label that's true of its flight.
4. Every dropped brick lands before the picture stops.
5. The player is told to quicken the pace only when that can lay twenty sooner.
6. Any challenge that opens can be won with three stars.
7. A link carries the time that its field shows once it's copied, and everyone who opens it gets
   that time, after a reload too.
8. Links and saves from earlier versions open with the times, plans and stars that they had.
9. Nothing done in the yard or by a link changes the five jobs' plans or stars.
10. No dial, field or button moves in the window because a result comes or goes, at any size or
    scroll.

## The finer rules

**Loads**

- A load moves in *ticks*, fifty to a second. One that ends on the mortar's tick is in time. Its
  stars or record count once it has been watched or skipped to the end.
- Changing the plan calls off a load, but leaves its trails, chart and table. Changing the layout
  clears those too.
- Hob lifts no brick until he's free, so his hardest throws can slow the fastest paces. The last
  mason lays bricks, and has no aim.
- Only the dark timbers and the bell stop a brick. It counts as dropped from the moment that it's
  lost. It's then drawn falling, and bounces at most once, with no new sound.
- A late load is told to allow less time if the same aims would lay twenty sooner at some faster
  pace, and otherwise to change the aims. Both name the mortar's time and the slowest mason.
- "Too fast" is told to throw more steeply if the first such brick is too fast even at its highest
  tick, and otherwise to bring that top into the ring.
- A result is in tenths of a second on a job, and in hundredths elsewhere.

**The yard**

- Hob is first and Hugh is last, with any of the other four between them, once each. A mason's
  *step* from the one before is 200 to 400 right and 0 to 350 up.
- Masons keep their steps and aims as others come, go or change places. Anyone who's added, or added
  again, goes just before Hugh, 280 right and 220 up, aiming at 60° and 56%.
- There may be three timbers, 20 to 200 on a side, and one bell, which comes back every 1.6 to 3.0 s
  in steps of 0.2. They go up to 2,000 right of Hob's feet and 2,000 up, and may overlap anything.
  The timbers' order makes no difference to a record.
- A typed number is rounded, halves up, and then stops at the limits, as a drag does.
- A thrower's card says "No aim lasts the load" if none is on target for all twenty throws.
- "Mortar sets at" keeps its number through reloads and other changes, and calls off no load. If
  it's earlier than the record, no link can be copied, and the card says what would do.

**Challenges**

- A link is refused, and changes nothing, if it can't be read, breaks a limit or doesn't lay twenty
  by its own mortar's time. Any link leaves the address once it's been read.
- The page keeps one challenge, with your plan and best, until a different one is opened. Two links
  are the same challenge if they have the same layout and maker's plan. That plan is out of sight,
  but isn't secret.
- The time last opened holds in every browser tab that's on that challenge, and a link with none
  brings back the record's. A load stays on show, and the stars are counted again, up or down.
- If a link brings back the challenge that its browser tab still shows, that tab's plan is kept,
  unless another has made one since. A best from before is lost.

**The page**

- In a window 1,152 px wide or more, a result lies on the sky, unless it's in the yard or something
  fills that corner. Otherwise it has a fixed room under the picture. For rule 10, the page also
  goes on for a window's height below its controls.
- On a laptop, the picture stays in view while any mason is aimed. It holds still under a drag until
  the layout outgrows it, and is fitted again afterward.
- A damaged value in a save loses only the plan, score, time, layout, record or challenge that it's
  in, and the old text is set aside. A challenge whose time is lost goes by its record's.

## What is proved, and what is only tested

These are **proved** of any load:

- Rules 1 to 3 hold, and a brick that's laid or dropped stays that way.
- A free mason does catch a brick that's in reach and slow, if nothing is in the way and they don't
  take another in the same tick.
- A mason keeps a brick for just a turn and then a wind-up or the laying, and needs just one turn
  after it. The first mason lifts a brick as soon as he's free and the pace allows.
- Each throw is a fresh arm's with that aim, less a share for each brick that the mason has thrown.
- A brick moves along its arc at every tick, and is stopped at the first that finds it touching a
  beam or the bell. Otherwise it isn't given up while it could still come within reach.
- A mason's first throw is never put down to tiredness. Nor is a brick that came within reach or hit
  something, if they go on to deliver a later one.
- Once a mason has delivered a brick, no later one of theirs is labeled "Went over", "Too low" or
  "Fell short". Once their aim is worn out, none is labeled "Too fast" or "Hit a beam" either.
- A dropped brick bounces at the first tick that finds it touching something, and the playback
  doesn't end until each has reached the ground.
- The list behind the chart and the table has every drop so far, once, and no others. It counts them
  rightly by thrower and cause, and the "worst link" is a pair of masons who lost the most.
- The searches behind "allow less time" and "No aim lasts the load" find a pace or an aim just when
  there is one.

These are **proved** of layouts, records, challenges and saves:

- Each mason stands at their step from the one before. However the layout changes, a mason who stays
  keeps their aim, and a newcomer has the starting one.
- A layout and a plan can be a record just when that plan lays twenty there, and the record's time
  is that load's. A record isn't replaced by a load on its own layout that's no faster.
- Every challenge is made from a record, and a mortar time can be chosen just when it's no earlier.
  The maker's plan earns three stars, and another load does just when it lays twenty in time.
- Saving a score on a job keeps the better one. Neither that, nor saving a plan or the choice of
  job, ever loses a star. Saving a plan leaves the other jobs' plans alone.
- Opening the saved challenge again changes only its time, and a different one is saved with no plan
  and no best. Either way, the saved time is then the link's. A tab's plan is put back if none is
  saved, and replaces none but the starting one.
- A score is saved only to the challenge where it was made, and never replaces a best that earns
  more stars.

The proofs look only at ticks, and take a brick to be a square to a beam and a circle to the bell.
They're about each tick, and each change to a save, with one browser tab saving at a time. They say
nothing of a sum that overflows, though the game's numbers are far from that. The last three labels
take the catcher to be ahead of the thrower, which is proved of layouts and tested of the five jobs.

The page **checks as it runs** that aims, paces, mortar times and layouts are within their limits,
whether they were set, saved or sent, and that a plan has an aim for each thrower.

These are **only tested**:

- The page plays a load by those ticks, saves when it should, and draws, says and sounds what the
  rules give. That includes each label's words and color, the advice, the forecast and each fall.
  Nobody has listened to the sound.
- The claims take some things from the code: a fresh throw's angle and speed, where a mason's hands
  are, how long a wind-up and the laying take, the bell's path, and the masons and obstacles that a
  layout gives a load. Whole loads, the chart's history, and the advice on pace and steepness are
  compared with a second, plain version of the rules.
- A load ends, the stars are earned as the table says, and every job can be won with three.
- Links and saves are written and read rightly, old and damaged ones too. That covers rules 8 and 9,
  and a time's way from the field to the friend's page in rule 7.
- Saving a plan or a score leaves a challenge's time alone, and the timbers' order makes no
  difference to a record.
- Dragging and rounding work, masons keep their steps, and the picture fits a laptop and a phone.
- Rule 10 holds in six windows at five scrolls each, and the longest results fit their room. The
  table's own buttons still come, go and shift with its drops.

## Limits

- **The rules look only at ticks.** So a brick can clip a beam's corner by up to 2 cm and be caught,
  though the one before it hit. That's one catch in twelve over the two upright posts, and the
  bricks that sank into the post before it read "Hit a beam" and not "Thrower tired". A brick is
  also "Too fast" if it was catchable only between two ticks, and a falling one can graze a corner
  without a bounce. Mending this would spoil plans that win today.
- **Twenty on any other layout replaces the record,** even if it's slower and only a distant timber
  has changed. The old record can't be got back.
- **"Back to my record" discards the layout in hand** without asking, and that can't be undone.
- **A double click on a timber's × removes two timbers,** and that can't be undone either.
- **Opening another challenge discards the first one's plan and stars** without asking, and its link
  doesn't bring them back. So sending a friend more time wipes their work, if your record has
  changed since.
- **A browser tab stays on its challenge when another opens a different one.** It loses its stars at
  once, and a reload turns it into the new one. Nothing more of it is saved until its link is opened
  again. If that's done in another tab, its plan is saved only at its next change.
- **Two browser tabs each keep their own plan and layout,** and the last to change is saved. So one
  nudge in an old tab replaces what another saved, though never its stars or its record. Two tabs
  that save at the same moment may lose one change.
- **A mortar time is kept only after Enter, or once the field is left,** so a reload can lose it.
- **A refused link can seem to have opened,** since its message is out of sight if the page is
  scrolled down.
- **A save that's cut short loses the five jobs' stars.** The page doesn't say so, or offer back the
  text that it set aside.
- **On a phone,** the times under a slow load's chart can run together, and a swipe that starts on
  the picture doesn't scroll the page.

## The code

It's all in site/src.

- rules/ has the simulation, in whole numbers, with its claims. Start at relay.stet, laws.stet and
  cause.stet. For the yard, start at layout.stet, and then challenge.stet, which says how a design,
  a record and a challenge fit together.
- game.stet has the page's state, saving.stet keeps it between visits, and links.stet opens a
  challenge. scene/ draws the picture, and panels/ has the controls, the chart and the table.
- Tests are beside the file that they check, or are named for a subject, as two_tabs.tests is. Any
  helper that two files share is in fixtures/, which has no tests of its own.
- The spec functions, laws.stet and the plain version in rules/model.tests look like copies of the
  code that they check. Keep them apart from it, or one slip would change both.

The page uses Stet's look, icons, tabs, data table, sortable list and dragging. It leaves out
dialogs and toasts, since a result has to stay in view while the player aims, and a refusal has to
go when a good link is opened. It leaves out tooltips, since the masons' traits should show on a
phone too, and shortcuts, since every control is an ordinary button, slider or field. It leaves out
zoomable, since the picture always shows the whole layout. Stet has no part for charts.
