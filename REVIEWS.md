# Reviews

## 2027-01-09, at eb56358

I ran the built page in Chromium. On 161 random yard layouts and plans, the count, the time, each
drop's label and "No aim lasts the load" all matched a separate model of the rules. I also tried 17
odd or forged links, odd text in the number fields, typing and then dragging, two tabs, full
storage, winding a load back, and windows of 1366×768, 1366×650 and a phone's. No proved rule failed.

Aims are angle/strength. *The porch's link* is the yard's first layout, with 68/73, 67/72 at pace
1.8 s, which is a record of 38.88 s.

### Bugs, worst first

1. **A winning plan is lost after a challenge's link is opened again.**
   - Input: in tab 1, open the porch's link with 45 s, and set 68/73, 67/72 at pace 2.1 s. In tab 2,
     open any other challenge. In tab 1, open the porch's link again, with 45 s or 50 s. It still
     shows that plan. Play it, for three stars in 44.58 s. Then reload, or click Porch and Challenge.
   - Right: the plan is still there. This is the kept challenge again, and README.md says that it's
     kept "with the player's plan and best". Or else opening the link shows a fresh plan at once.
   - Seen: the best of 44.58 s is kept, but every aim is 60/56 and the pace 2.4 s, with no warning.
2. **A late load is told to quicken a pace that's already the fastest.**
   - Input: a challenge with only Hob and Hugh, at 280/220, made with 67/72 at pace 1.5 s and no
     chosen time. The friend plays 75/76 at pace 1.5 s, and lays twenty in 31.52 s.
   - Right: advice that can be followed. The pace stops at 1.5 s, and only another aim can win.
   - Seen: "The mortar set at 31.22 s, so allow less time between bricks", with the pace's minus
     button disabled. The ticket's case 1 gets the same advice, and a pace of 1.7 s then drops two
     bricks and is told to "Allow more time between bricks".
3. **A mortar time typed as 40.00 is thrown away, and the link is copied without it.**
   - Input: with a record of 38.88 s, type `40.00` in "Mortar sets at", as the page itself writes
     times, and click "Copy a challenge".
   - Right: a link with 40 s, or no link and a word on why.
   - Seen: the field empties, the card says "Copied. Send the link to a friend", and the friend's
     mortar sets at 38.88 s. If the field held 60, typing `45.0` or `45.5` copies a link with 60 s.
4. **A slow load's chart has labels that run together on a phone.**
   - Input: with 375 px for the page, play the spire with 69/68, 68/76, 72/77, 69/76, 68/77 at pace
     4.0 s, which takes 87.2 s.
   - Right: times that can be read, as they are when it's the mortar that's late.
   - Seen: each label from 10 s to 80 s overlaps the next, as "10 s20 s30 s40 s".

### For the owner to decide

README.md gives each of these as a choice or a limit. I saw each one, and each could hurt a player.

- **Sending a stuck friend more time can wipe their work.** If the maker has beaten their own record
  since, the new link is a different challenge, though the layout is the same. The friend's plan and
  two stars went, and neither of them was warned.
- **Opening a second challenge discards the first's plan and stars,** without asking. Opening the
  first link again doesn't bring them back. A tab that's still on the first loses its stars at once,
  and a reload turns it into the second.
- **Twenty on any other layout replaces the yard's record.** With one timber added far out of the
  way, a load of 61.68 s replaced 38.88 s, and the old record can't be got back.
- **One nudge in an old tab replaces the yard's saved layout.** Two masons and a bell that had been
  added in another tab were gone after its reload.
- **A mortar time earlier than the record makes no link,** though the ticket allows any from 30 to
  120. With a record of 38.88 s, 38 is refused, and the card says why.
- **The rules look only at ticks, and it shows.** On the transept with 67/76, 67/66, 70/83 at pace
  3.0 s, bricks 11 to 14 hit the post, the weaker 15 and 16 are laid, and 17 to 20 hit it again. The
  first four are "Hit a beam" and the last four "Thrower tired", though all eight sank from tiring.
