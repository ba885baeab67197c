# Tenths Apart

Two balance beam judges are a few tenths apart on a start value, and this page shows why. It puts
their two readings of the routine side by side as outlines, in which series hold skills and skills
hold observations. Each row shows what it earns, or why it earns nothing. Each call on which the
judges differ gets a card, which says how much of the gap it causes.

The code of points is at the foot of the page. It's invented, as are the four samples and everyone in
them. You can also enter routines that you really judged, and the browser keeps them.

## Starting it

The page is written in Stet, whose pages are experimental, and it has no server. You need Stet, and
Node 22.15 or later. Run this in the project's folder, and open the address that it prints:

    stet run --watch

## An example

1. The page opens at the sample "The hesitation". Your start value is 4.1, and Ines's is 4.5.
2. Card 1 is Pause, at −0.4. You saw a pause after the back handspring, and Ines didn't.
   The card lists what that cost: 0.1 for a bonus, and 0.3 for the acro series requirement.
3. Click **Go to row** on that card, which selects the Pause row, and press **Delete**. Both start
   values are now 4.5, and the page says "Level, but you saw it differently."
4. One card is left, at 0.0, for a wobble that only Ines saw. Click **Take Ines’s call** on it. The
   page says "You agree on every call."
5. Click **Start over** to bring the sample back as it was.

## Entering a routine of your own

1. Click **New routine**. Enter "Bib 214" as the gymnast and "D2" as your colleague, and click
   **Create**.
2. Press **A**. Type "back handspring", "back tuck" and "full turn", with **Enter** after each, and
   then press **Escape**. The skills go into both readings, which each score 0.9.
3. Click the back tuck in your outline, and press **N** to nest it in a series with the skill above.
   You now have 1.3.
4. Click **Copy my reading**, so that you only have to enter where D2 differs.
5. Click the back handspring in D2's outline, and press **P** for a pause. D2 now has 0.9, and a
   Pause card explains your +0.4.

The routine is already saved, and you can find it again under **My routines**.

| To | Press | Or drag |
|-|-|-|
| Select a row, or fold it | The arrows | |
| Nest a row with the skill above | N | A row onto its neighbor |
| Split a series above a row | S | |
| Unnest a skill, or take a series apart | U | A skill out of its series |
| Move a series, a skill or an observation | Shift and ↑ or ↓ | It between two rows |
| Downgrade a skill, or restore it | D | |
| Add or remove a pause, an extra step, a wobble or a fall | P, E, W, F | |
| Say that a skill was missed, or clear that | M | |
| Remove the selected observation | Delete or Backspace | |
| Add a skill, in your own routines | A | |
| Remove the selected skill, in your own routines | Delete or Backspace | |
| Undo | Ctrl or ⌘ and Z | |
| Redo | The same with Shift, or Ctrl or ⌘ and Y | |

The buttons do the same. Alt, Shift and an arrow also nest, unnest and move.

## What is proved

`stet prove` proves these for any reading. They're about the answers of the functions that the page
calls, in the files of site/src that are named. They take the code of points as they find it, and
don't rule out a crash unless they say so.

**Scoring** (scoring.stet, outline.stet, skills.stet)

- The credits on the rows add up to the start value, and each column to its subtotal. That counts
  just the rows that show, however they're folded.
- Each skill has one row, in order, and each credit is on the row that earns it.
- A skill earns its full difficulty at its first appearance, if it's among the twelve best, and
  otherwise none. So a repeat earns none, in whatever order the skills are.
- No more than twelve skills are paid difficulty, and no first appearance is refused while a place is
  left. No skill is paid in place of one that's worth more, or of a later one that's worth the same.
- A missed skill earns nothing, and removing it changes no other credit.
- Two neighbors in a series earn their bonus, even if they're surplus or have missed skills between
  them. They earn none if a pause or a step follows the first, or if either has a fall. Skills that
  aren't in one series earn none.
- Every requirement that's met is paid once, to the first skill or connection that meets it.
- A downgrade lowers a skill's value, and keeps its family.

**Changing a reading** (readings.stet, editing.stet, dropping.stet, pairs.stet)

- No button that regroups or observes, and no drop, loses or repeats a skill. Of those buttons, only
  Earlier and Later change the order. Dropping a row onto its neighbor doesn't change it.
- Each of those buttons makes just the change that was asked for, and is refused only where it
  doesn't apply. Skills keep their observations, and a series closes up when one moves out of it.
- A series or a skill that's dropped outside itself is grouped as its new place asks, and nothing
  else changes. A dropped observation moves to one skill, if that skill can have it.
- Regrouping or observing in one outline leaves the other's rows as they were, and a refused change
  alters neither.
- A skill is added to both readings, after the same skill or else at the top, where a mount always
  goes. It joins a series only between two of its skills, and nothing else changes. It's refused only
  when the routine is full.
- Removing a skill takes it from both readings, and changes nothing else but the join between its
  neighbors.
- Copy my reading makes your colleague's the same as yours, and leaves yours alone.

**The cards** (twins.stet, calls.stet, disputes.stet, gap.stet, cards.stet, reasons.stet, pairs.stet)

- Twins are matched by their order. There's just one such match, and finding it changes no row and
  can't crash.
- There's one card for each call on which the judges differ, and no other. There are no cards just
  when the two outlines read the same, row for row.
- The Order cards come first, and then all the Missed cards.
- The cards add up to the whole gap, and the figures that a card lists add up to its heading's.
- Each credit that the readings pay differently is charged to one card, for just that difference, and
  no other credit is charged. Working that out can't crash, unless a sum overflows 64 bits.
- A skill's difficulty goes to its Missed card, or else to its own downgrade's card, if it has one.
- If either judge missed a skill, an observation on it is charged with no credit, and its bonuses are
  only charged to an Order or a Missed card.
- A card's line says that a skill "is a repeat" or "is surplus" only if that's so in your reading. It
  says "isn’t" only if that's so in your colleague's, and not in yours.
- Taking a call keeps every skill, your colleague's reading and the match of twins. It settles that
  call and no other, so taking them all, in any order, makes the readings agree. A card that's out of
  date changes nothing.

**Saved readings** (samples.stet, notebook.stet, pairs.stet, app.stet)

- Both judges have the same skills, each once, in every routine. A saved reading is checked for that
  each time that it's read.
- That check never refuses or changes what the page saved for a routine of your own.
- Your reading of a sample passes it, if it has that sample's skills and no impossible downgrade.
  Saving it leaves the other samples alone.
- The function that deletes a routine only runs after you say yes.

**The beam picture** (arcs.stet)

- Two arcs that pass one another never share a lane, and the longer is further out.

## What is only tested

`stet test --scripts` runs the tests, and needs Chromium and Python 3. The page tests read back the
rows, cards, ribbons and arcs, follow the two examples above, and add up the figures on the screen
after each of a run of random keys. A script reads the pixels of the beam's numbers. The page has
been tried in no other browser, and not with a screen reader.

Whatever isn't listed as proved is at most tested. These are the main things.

- **The code of points** is only tested: each skill's value, family and simpler form, the figures for
  bonuses and requirements, and which skills count as acro or dance.
- **All that's drawn** is only tested: the reasons, the cards' sentences, the marks, the ribbons, and
  the place of each series' and observation's row. So is which arcs the beam has, and that they and
  their figures are clear of each other, with up to 20 skills.
- **What a key or a drag asks for** is only tested, and so is keeping the changed reading as that
  outline's. That includes which skill a dropped observation goes to, that a row can't be dropped on
  or inside itself, and that a new skill follows the one that you selected.
- **Undo, folding and scrolling** are only tested. After every event, the page tests check that no
  fold hides the selected row.
- **That a credit goes to the first call that ends the lead** is only tested, against a plain model.
  So is that your observations on a skill that you missed never move a credit between other cards.
- **The cards' order and words** are mostly only tested: that each kind follows your outline, that
  the same rows always get the same cards, and that each credit has its own line. So is that a card
  speaks of a repeat or a surplus skill whenever it should, and names the right skill.
- **The browser's storage** is only tested: that the page only saves readings that it can open again,
  that Delete routine deletes the one that you were asked about, and that nothing else loses one.
- **The search for a skill, the rules for names, and the limits** of 20 skills and 40 routines are
  only tested.
- **That the page doesn't crash** is only tested.

## The rules

### Scoring

A start value is difficulty, plus bonuses, plus requirements, and has no base. A *credit* is one
skill's difficulty, one pair's bonus or one requirement. A pause breaks a connection, but leaves the
series in the outline to show what was lost.

A downgraded skill is its simpler form for every rule, and goes by that name. So a downgrade can make
a repeat, or end one and so raise a start value.

Only the twelve skills of a reading that are worth most earn difficulty, in saved routines too. Where
skills of one value compete for the last places, the later ones count, by each judge's own order. A
skill that's crowded out says "surplus". It still connects, earns bonuses at its own value and meets
requirements. It's still a first appearance, so a repeat of it earns nothing and can't win it a tie.
A repeat, a missed skill and one with no value take no place, and keep their own words.

Both judges always have the same skills, so one that's on just one sheet is *missed* in the other.
Its row keeps its place, number and observations, but the reading is scored exactly as if it had been
removed. So it isn't a first appearance, its observations count for nothing, its neighbors in a
series connect past it, and a dismount before it can be last.

### Twins

*Twins* are skills that were performed under one name. Your first is matched with your colleague's
first, and your second with her second, whatever either of you observed on them, missed or not.
Everything that compares the outlines goes by that match, in a saved reading too. So swapping two
twins that read alike is no difference, though it's a step of Undo. A row that you move past its twin
keeps its observations, and stays selected. A folded row stays folded in either outline, and the row
that it now matches folds too.

### The cards

A *call* is one observation, one missed skill, whether two neighbors are in a series, or the order of
a run of skills, with how its new neighbors are grouped. Each call on which you differ has a *card*,
even if it's charged nothing. The Order cards come first, then the Missed cards, and then the rest,
each in your outline's order. On one skill, an observation or a split that only you have comes before
your colleague's, and each judge's observations come before her split.

A credit is listed only if the two readings pay it differently. So a requirement that both pay isn't,
even if it's on different rows. One card is *charged* with it:

1. A skill's difficulty goes to its Missed card, or else to its own downgrade's, if it has one.
2. Otherwise, picture whoever pays more taking the other's calls, from the top card down. The first
   to end her lead on that credit is charged. So if two calls would each lose a credit, it's the
   first, and if it takes both, it's the second.
3. In that picture, she takes the other's observations on a skill together with its Missed call. So
   an observation on a skill that either of you missed keeps its card, at 0.0, and lists nothing.
   What a judge observed on a skill that she missed never changes what any card is charged.

A card's button takes just its own call, and changes only your reading. So it may move your score by
a different amount than the card shows.

A card calls a skill what the outlines do, or if only one judge downgraded it, by its name as
performed. If the cards speak of two skills of one name, they give each one's position in your
outline. A line speaks from your side, as in "Split jump (skill 3) is surplus" or "isn’t surplus",
except on that skill's own downgrade card, where it's "Split jump difficulty". If a downgrade's skill
says "repeat" in just one outline, its card says whose. A row that says "no value" isn't a repeat.

A *mark* is a colored cell, for a credit that a card lists. A reason that both outlines give isn't
marked, and a cell with several reasons for earning nothing gives a marked one if it can. A card
whose credits cancel marks its cells, and colors no ribbon. The marks, ribbons and colored figures
depend only on the outlines and the pointer: on a card just its own show, and otherwise every card's.

### Changing a reading

A key acts on the selected row, unless the focus is in the other outline, where it acts on the row
with the focus ring. A refused change says why, and changes nothing. Split and Downgrade have no
drag. Dragging the first or last skill off a series can leave it where it is, but dragging out a
middle one is a move.

The selected row is never hidden in a fold. Any change that puts it in a folded series opens that
series, even one from another tab, and folding what holds it selects that row instead. Go to row
selects a card's row, and brings it wholly into sight. The toolbar stays at the top as you scroll,
except in a window so short that it would leave no room for a row. At 1366 by 768 and 1024 by 768,
both start values and the selected row stay in sight.

Each change to either reading, or to both, is one step of Undo. So is Start over, which doesn't ask
first, but a change of names isn't. Each routine has its own Undo, which lasts until you reload or
another tab changes its readings.

In a sample, the skills and your colleague's reading are fixed. In your own routines they can change:

- **Adding a skill** puts it in both readings, up to 20. It follows the selected skill, the selected
  observation's skill or the selected series' last skill, and in the other outline it follows that
  skill's match. It joins a series only between two of its skills. A mount goes at the top, alone.
- **The skill box** finds a skill by any part of its name, and stays open until Escape. It puts a
  whole name first, then the start of a name, then the start of a word. A space will do for a hyphen.
- **Removing a skill** removes its match too, with their observations. Its neighbors stay in one
  series only if both were in its series.
- **Your colleague's outline** takes every key, button and drag, but a row can't be dragged across.
  The selection follows the focus from one outline to the other, and the toolbar says which you're
  changing.

### What the browser keeps

The browser keeps your readings of the samples, and up to 40 routines of your own, which are listed
by gymnast, newest first. The page says so if it can't save. If a saved reading no longer fits, a
sample opens as new, and a routine of your own is left unopened. A reload opens the routine of yours
that the tab had open.

A name has 1 to 24 characters after trimming, counted as a reader would, so an accent isn't one more.
You can change the names later. Delete routine asks first, and nothing else ever loses one, in any
tab. If two tabs change one routine at the same moment, the later change wins, and if both make the
40th at once, both are kept.

### The beam picture

The picture has the skills in your order, with your series above and your colleague's below. Where
two arcs pass one another, each has a lane of its own and carries its figure on the line, so 20
skills in any order can still be read. With more than 12 skills or four lanes, the picture grows to
fit, and the selected skill's arcs are bolder. So in your own routines the buttons are above it,
where it can't move them.

## Known limits

- **Padding still pays through bonuses,** since a repeat connects and bonuses have no limit. Each
  different mount and dismount earns difficulty too.
- **An Order card can hide another difference.** It speaks only of the order, but is charged for how
  its new neighbors are grouped, and can be charged a bonus for a skill that one of you missed.
- **A marked cell can name a call whose card says 0.0.** If a pause and a fall both break one
  connection, the cell says "fall", though Pause may be charged.
- **In a sample, the Earlier and Later buttons can move the selected row out of sight.** Shift and an
  arrow scroll to it.
- **A sample's last change can be lost without warning,** if the browser is killed, or if two tabs
  change samples at the same moment.
- **Change names saves both names,** so it can undo another tab's change to the other one.
- **If the browser's database won't open, your routines seem to be gone,** and nothing warns of it
  until the next save.
- **In high contrast, with forced colors, no cell is marked.**

## The code

It's all in site/src, and uses the words above. One name differs, because it's in saved data: a
downgrade is `short`.

| For | Start at |
|-|-|
| What a reading earns | scoring.stet, then outline.stet for its rows |
| Which calls differ, which is charged, and its card | disputes.stet, gap.stet, cards.stet |
| What a key, a button or a drag does | requests.stet, then pairs.stet |
| The page's state | desk.stet, selection.stet, history.stet, library.stet, scrolling.stet |
| What's drawn | app.stet |
| The tests' helpers | screen.tests, shorthand.tests, fixtures.tests |

The outlines are Stet's extra/tree_view and its `movable`, and the table of skills is
extra/data_table. The page also uses the starter's look, extra/undo, icons, tabs, toasts, tooltips,
dialog, menus and combobox. It leaves these parts:

- extra/sortable has no nesting, and extra/data_table's groups are one level deep and can't be
  dragged, so neither suits the outlines.
- Of widgets/combobox, it uses the list and its keys under a field of its own, but not the floating
  `Combobox`, whose list would cover the selected row.
- extra/diff_view compares text, and can't show what a difference costs.
- extra/panes would put a divider where the ribbons run, and the outlines have to scroll as one.
- Of widgets/shortcuts, it uses the commands, the key names and the key caps, but not the listener,
  since the tree takes the letters and arrows first. The letters replace the tree's search by typing.
