# Reviews

Bugs 1 to 4 below have since been fixed. So have two of the questions for the owner: the missed skill
that was blamed on Grouping, and the skill box that covered a row. README.md gives the other
questions as known limits.

## 2027-01-08, of b684db5

I drove the built page in Chromium with real key and mouse events. About 3,800 random keys, drags,
folds, Undos and taken calls, on 55 routines of up to 20 skills, were checked against a separate
scorer. Every start value, row total and card total was right, and Undo and a reload lost nothing.
By hand I tried missed, downgraded, repeated and surplus skills together, keys behind a dialog, odd
names, two tabs on one routine, a frozen tab, Back from another site, and widths of 390, 1024 and
1366. I didn't try touch, a screen reader or another browser.

### Bugs, worst first

**1. After the last card is taken with the mouse, the marks that trace the gap go missing.**

- Input: in "The hesitation", click "Take Ines’s call" on card 2, Wobble. Move the pointer left, onto
  the outlines, without crossing card 1. Then press Ctrl and Z.
- Right: the page as it opened, with the four cells that the pause costs marked, and its ribbon and
  figure colored. README.md says that the marks and ribbons follow the cards, and depend only on what
  the outlines show.
- Seen: the Pause card says −0.4, but no cell is marked and no ribbon or figure is colored, though
  the pointer is on no card. It carries over: "Three calls apart" then opens with 4 of its 12 marked
  cells. A reload ends it, and so does moving the pointer over a card and off again.
- It needs no Undo. In "Which came first?", click "Take Hanne’s call", and then press W on skill 5
  and F on skill 6. The Fall card says −0.3, and nothing is marked.

**2. A downgrade whose row says "counts for nothing" is charged with tenths.**

- Input: in "Which came first?", take Hanne's call, and then press D and M on skill 3.
- Right: the row and the cards agree. README.md and the code on the page say that a missed skill's
  observations count for nothing, so I'd expect Missed at −0.4, as it is without the D, and the
  downgrade at 0.0.
- Seen: Missed is −0.7, and Low first swing is +0.3, for "Switch leap (skill 10) isn’t a repeat".
  That row says "counts for nothing", with +0.3 right beside it in the Gap column. Taking that call
  changes no credit, and the +0.3 moves to the Missed card. The start values are right.
- It happens with the twelve best too. From the ticket's case 1, D and M on skill 11 give Missed
  −0.2, and Short split +0.1 for "Split jump (skill 3) isn’t surplus".
- These charges do follow README.md's "if it takes both, it's the second". So two of its rules clash
  here, and either the charge or the row's words have to give way.

**3. "Go to row" can leave the row out of sight, if it's already selected.**

- Input: at 1024 by 768, enter the ticket's case 1, and press M on skill 2. Scroll down to the card,
  and click "Go to row".
- Right: skill 2 comes into sight, as it does if another row was selected. README.md says that the
  selected row stays in sight at this size.
- Seen: the page stops with skill 2 wholly behind the toolbar, so no selected row shows, and the keys
  act on a row that she can't see. In a routine of 20 skills and 11 cards, the row was left 212
  pixels above the window. It happens at 390 wide too.

### For the owner to decide

I saw each of these. None breaks a rule that's written down.

- **Padding still pays through bonuses.** A repeat connects, and bonuses have no limit. One back
  layout, entered 20 times in one series, scores 4.6, which is more than either judge gives "The
  hesitation". Every mount and dismount earns difficulty too: three mounts and four dismounts get 2.0.
- **A skill that you never saw can be blamed on Grouping.** Enter front aerial, switch leap and split
  jump, and press N on your colleague's skill 2 and M on yours. The lost bonus, −0.2, is on a Grouping
  card and not on Missed, since that card comes first.
- **An Order card can hide a difference in grouping.** Enter switch leap, split jump and back tuck,
  and press N on your skill 2 and Earlier on your colleague's. The one card, Order, is charged the
  dance series, and speaks only of the order. That series counts in either order, and she lost it by
  not grouping the two.
- **Change names saves both names.** If another tab changes the colleague's name while that dialog is
  open, saving a new gymnast's name puts the old colleague back, with no warning and no Undo.
- **If the browser's database won't open, saved routines seem to be gone.** I made `indexedDB.open`
  fail. My routines said "None yet. Choose New routine to enter one.", and nothing warned of it
  until the next save.

## 2027-01-08, a second look, of 825a6c8

The code is as it was for the review above, so its three bugs stand. I found one more, which is small,
and no wrong start value.

In Chromium, I ran about 5,300 random keys, buttons, folds and clicks, and checked that one selected
row shows, and that the flags, marks and Gap column agree with the cards. Marks went missing often,
and each time that I tried the cure in bug 1 above, they came back. I dropped six rows on and between
all the rows of one outline, and each landed where it should. I also tried:

- emulated touch on a tablet and a phone, high contrast, and the names that a screen reader is given
- keys during a drag and in the menu, Caps Lock, double clicks and taps, and a held Enter
- the skill box, the 41st routine, and a reading of 113 rows with 111 cards
- a routine saved before the twelve best, full storage, a killed browser, and another tab removing
  the selected skill, or deleting the routine while its names are being changed

I didn't try a real touch screen, a screen reader or another browser.

### Bug

**4. In a sample, Nest can hide the selected row in a folded series, and the keys go on changing it.**

- Input: in "The hesitation", click "Take Ines’s call" on card 2, Wobble. Select the Dance series, and
  fold it with ←. Select your Wobble row, and press N.
- Right: the series opens, and Wobble shows as selected. It opens if the front aerial's own row is
  selected instead, and it opens for an observation in a routine of your own.
- Seen: both series become one folded "Mixed series", and no row in either outline is selected. The
  panel below still says Wobble. D then downgrades the front aerial, which she couldn't see, and 4.2
  becomes 3.7. Only then does the series open.

### For the owner to decide

I saw each of these. None breaks a rule that's written down.

- **The marked cells can name a call whose card says 0.0.** In "The hesitation", press F on skill 4.
  Both of your marked cells now say "fall". Yet the Fall card is 0.0, and the −0.4 is on Pause.
- **In a sample, the Earlier and Later buttons can move the selected row out of sight.** At 1024 by
  768, select skill 2 of "The hesitation", and click Later five times. The row ends below the window.
  Shift and ↓ scroll to it, and so does the button in a routine of your own.
- **On a phone, the open skill box can cover the selected row.** At 390 by 664, enter the ticket's
  case 1, and add press mount. The new row is wholly behind the toolbar.
- **A sample's last change can be lost without warning.** I killed the browser 1.5 seconds after a
  change, and it was gone, though one made just before it in a routine of my own was kept. And when
  two tabs changed two different samples at the same moment, one change was undone.
- **In high contrast, no cell is marked.** With forced colors, the cells that the gap is traced to
  look like all the others.
