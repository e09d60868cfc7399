# Reviews

## 2027-01-09, at eb56358

I ran the built page in Chromium. On 161 random yard layouts and plans, the count, the time, each
drop's label and "No aim lasts the load" all matched a separate model of the rules. I also tried 17
odd or forged links, odd text in the number fields, typing and then dragging, two tabs, full
storage, winding a load back, and windows of 1366×768, 1366×650 and a phone's. No proved rule failed.

Aims are angle/strength. *The porch's link* is the yard's first layout, with 68/73, 67/72 at pace
1.8 s, which is a record of 38.88 s.

### Bugs, worst first

1. **A winning plan is lost after a challenge's link is opened again.**
   - Input: in tab 1, open the porch's link with 45 s, and set 68/73, 67/72 at pace 2.1 s. In tab 2,
     open any other challenge. In tab 1, open the porch's link again, with 45 s or 50 s. It still
     shows that plan. Play it, for three stars in 44.58 s. Then reload, or click Porch and Challenge.
   - Right: the plan is still there. This is the kept challenge again, and README.md says that it's
     kept "with the player's plan and best". Or else opening the link shows a fresh plan at once.
   - Seen: the best of 44.58 s is kept, but every aim is 60/56 and the pace 2.4 s, with no warning.
2. **A late load is told to quicken a pace that's already the fastest.**
   - Input: a challenge with only Hob and Hugh, at 280/220, made with 67/72 at pace 1.5 s and no
     chosen time. The friend plays 75/76 at pace 1.5 s, and lays twenty in 31.52 s.
   - Right: advice that can be followed. The pace stops at 1.5 s, and only another aim can win.
   - Seen: "The mortar set at 31.22 s, so allow less time between bricks", with the pace's minus
     button disabled. The ticket's case 1 gets the same advice, and a pace of 1.7 s then drops two
     bricks and is told to "Allow more time between bricks".
3. **A mortar time typed as 40.00 is thrown away, and the link is copied without it.**
   - Input: with a record of 38.88 s, type `40.00` in "Mortar sets at", as the page itself writes
     times, and click "Copy a challenge".
   - Right: a link with 40 s, or no link and a word on why.
   - Seen: the field empties, the card says "Copied. Send the link to a friend", and the friend's
     mortar sets at 38.88 s. If the field held 60, typing `45.0` or `45.5` copies a link with 60 s.
4. **A slow load's chart has labels that run together on a phone.**
   - Input: with 375 px for the page, play the spire with 69/68, 68/76, 72/77, 69/76, 68/77 at pace
     4.0 s, which takes 87.2 s.
   - Right: times that can be read, as they are when it's the mortar that's late.
   - Seen: each label from 10 s to 80 s overlaps the next, as "10 s20 s30 s40 s".

### For the owner to decide

README.md gives each of these as a choice or a limit. I saw each one, and each could hurt a player.

- **Sending a stuck friend more time can wipe their work.** If the maker has beaten their own record
  since, the new link is a different challenge, though the layout is the same. The friend's plan and
  two stars went, and neither of them was warned.
- **Opening a second challenge discards the first's plan and stars,** without asking. Opening the
  first link again doesn't bring them back. A tab that's still on the first loses its stars at once,
  and a reload turns it into the second.
- **Twenty on any other layout replaces the yard's record.** With one timber added far out of the
  way, a load of 61.68 s replaced 38.88 s, and the old record can't be got back.
- **One nudge in an old tab replaces the yard's saved layout.** Two masons and a bell that had been
  added in another tab were gone after its reload.
- **A mortar time earlier than the record makes no link,** though the ticket allows any from 30 to
  120. With a record of 38.88 s, 38 is refused, and the card says why.
- **The rules look only at ticks, and it shows.** On the transept with 67/76, 67/66, 70/83 at pace
  3.0 s, bricks 11 to 14 hit the post, the weaker 15 and 16 are laid, and 17 to 20 hit it again. The
  first four are "Hit a beam" and the last four "Thrower tired", though all eight sank from tiring.

## 2027-01-09, at 11f2355

I ran the built page in Chromium, and looked where the review above didn't. The code is the same, so
its bugs and limits still stand, and aren't repeated here. No proved rule failed.

I tried emulated touch, windows from 320 to 1920 px wide, and 1,360 random presses, drags, keys and
reloads, with the counts compared to the picture after each. On 80 loads on the porch and the nave,
the distances, speeds and percentages under "How close" matched a separate model, and the chart
agreed with the table. I also tried saves and a link made by earlier builds, an old build's tab
beside a new one, each save cut short, blocked storage, the Back button, sorting the table, and
"Watch". The browser played the right number of each note on two loads, though I couldn't listen.

### Bugs, worst first

1. **On a phone, a second tap on + changes another mason's aim.**
   - Input: at 390×750, on a first visit, tap "Skip to the end". Scroll down 250 px, so that the
     picture and Hob's dials are both in view. Tap the + of Hob's angle three times, without moving
     the finger.
   - Right: Hob's angle goes from 70 to 73, as it does when the page is scrolled down 600 px.
     Nudging an aim after a load is the game's main move, and these buttons are there for fingers.
   - Seen: the first tap moves all the dials up by 101 px. Hob ends at 71, and *Agnes's* angle goes
     from 60 to 62. Three taps on Agnes's strength likewise raise it by one, and the pace by 0.2 s.
     After a win with 68/71, 67/72 at pace 1.8 s, two taps on Hob's strength left 68/72, 67/73, and
     that's the plan that was saved.
2. **"Start the load" does nothing the first time, after a number is typed in the yard.**
   - Input: at 1366×768, in a new yard, add a timber and click "Skip to the end". Type 290 as
     Agnes's step right, and go straight to clicking "Start the load".
   - Right: the load starts on the new layout, as it does if there's no timber.
   - Seen: the step is taken, but the button jumps up 76 px from under the pointer, and no load
     starts until it's clicked again. "Skip to the end" is the same. At 390×750, both happen
     without the timber too.
3. **A refused link seems to have opened, if the page is scrolled.**
   - Input: at 1366×768, open the porch's link with 45 s, skip a load, and scroll down 150 px or
     more, toward the chart. Paste the link with 50 s, cut short, into that tab's address bar.
   - Right: a message that the player can see. The yard's ticket has such a link "refused with a
     message".
   - Seen: the message is wholly above the window, and the page doesn't scroll to it. The link leaves
     the address as a good one does, and the same layout is on show, still with 45 s.

### For the owner to decide

These may be deliberate. I saw each one, and each could hurt a player.

- **"Back to my record" discards the layout in hand,** without asking. One click lost three added
  masons, a timber and the bell, and nothing brings them back. README.md doesn't mention the button.
- **A double click on a timber's × removes two timbers,** since the next one's × takes its place.
  That can't be undone either.
- **A mortar time is kept only after Enter, or once the field is left.** With 60 there, typing 45
  and reloading gave 60 again, though the ticket says that the field survives a reload.
- **A save that's cut short loses the five jobs' stars without a word.** README.md gives this as a
  limit. The old text is set aside, but the page doesn't say so, or offer it back.
- **On a phone, a swipe that starts on the picture doesn't scroll the page,** even on empty sky. The
  picture is two fifths of the first screen, and the dials are below it.
