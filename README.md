# Tenths Apart

Two balance beam judges are a few tenths apart on a start value. This page shows both readings as
outlines, in which series hold skills and skills hold observations. Each row shows what it earns or
why it earns nothing, and the gap is traced to the calls that cause it. The code of points is at the
foot of the page. It's invented, as are the four samples and everyone in them. You can also enter
routines that you really judged.

It's written in Stet, whose pages are experimental. It has no server, and has only been tried in
Chromium, without a screen reader.

    stet run --watch    # serves it, and prints its address
    stet test           # needs Node 22.15 or later, and Chromium; with --scripts, Python 3 too
    stet prove

## Using it

Pick a routine, and read the cards that explain the gap. Then change your own reading, or take your
colleague's call from a card. Your readings are kept in the browser.

| To | Press | Or drag |
|-|-|-|
| Select a row, or fold it | The arrows | |
| Join a row to the skill above | N | A row onto its neighbor |
| Split a series above a row | S | |
| Leave a skill standing alone, or take a series apart | U | A skill out of its series |
| Move a series, a skill or an observation | Shift and ↑ or ↓ | It between two rows |
| Downgrade a skill, or restore it | D | |
| Add or remove a pause, an extra step, a wobble or a fall | P, E, W, F | |
| Mark a skill as missed, or clear that | M | |
| Remove the selected observation | Delete | |
| Add a skill, in your own routines | A | |
| Remove the selected skill, in your own routines | Delete | |
| Undo, or redo | Ctrl or ⌘ and Z, with Shift to redo | |

The buttons do the same. Alt, Shift and an arrow also nest, unnest and move. A key acts on the
selected row, unless the focus is in the other outline, where it acts on the row with the focus
ring. **The selected row is never hidden in a fold.** Any change that puts it in a folded series
opens that series, even one from another tab, and folding what holds it selects that row instead.

A card's Go to row selects its row, and brings it wholly into sight. The toolbar stays at the top as
you scroll, except in a window so short that it would leave no room for a row.

Split and Downgrade have no drag. Dragging the first or last skill off a series can leave it where
it is, but dragging out a middle one is a move.

The beam picture has the skills in your order, with your series above and your colleague's below.
Where two arcs pass one another, each has a lane of its own and carries its figure on the line. With
more than 12 skills or four lanes, the picture grows to fit its lanes, and the selected skill's arcs
are bolder. So in your own routines the buttons are above it, where it can't move them.

Each routine has its own Undo, which lasts until you reload or another tab changes its readings.
Start over doesn't ask first, and is one step of Undo. A refused change says why, and changes nothing.

## Your own routines

New routine asks for the gymnast's and your colleague's names, each 1 to 24 characters after
trimming, which you can change later. The browser keeps up to 40 routines, listed by gymnast, newest
first, and the page says so if it can't save. Delete routine asks first, and nothing else ever loses
one, in any tab. Every rule of the samples holds in them, except that these can change too:

- **Adding a skill** puts it in both readings, up to 20. The box finds a skill by any part of its
  name, and stays open until Escape. The skill follows the selected skill, the selected
  observation's skill or the selected series' last skill, and in the other outline it follows that
  skill's match. It joins a series only between two of its skills. A mount goes at the top, alone.
- **Removing a skill** removes its match too, with their observations. Its neighbors stay in one
  series only if both were in its series.
- **Your colleague's outline** takes every key, button and drag, but a row can't be dragged across.
  Copy my reading makes hers the same as yours. Taking a call changes only yours. The selection
  follows the focus from one outline to the other, and the toolbar says which you're changing.

Each change to either reading, or to both, is one step of Undo. A change of names isn't. A reload
opens the routine of yours that the tab had open. If two tabs change one routine at the same moment,
the later change wins, and if both make the 40th at once, both are kept.

The box puts a whole name first, then the start of a name, then the start of a word, and takes a space
for a hyphen. A name's characters are counted as a reader would, so an accent isn't one more.

With 20 skills in any order, the beam picture can still be read. At 1366 by 768 and 1024 by 768, both
start values and the selected row stay in sight.

## A missed skill

A skill that's on just one sheet is marked as missed in the other. Its row keeps its place, number
and observations, and **the reading is scored exactly as if that skill had been removed.** So it isn't
a first appearance, its observations count for nothing, its neighbors in a series connect past it,
and a dismount before it can be last. If just one of you missed it, it has a Missed card. In a
sample, only you can miss a skill. An observation on a skill that either of you missed keeps its
card, at 0.0, and lists nothing. **What a judge noted on a skill that she missed never changes what
any card is charged.**

## The twelve best skills

**Only the twelve skills of a reading that are worth most earn difficulty.** A downgraded skill goes
by its new value, and where skills of one value compete for the last places, the later ones count.
Each judge's twelve come from her own reading, in her own order. Saved routines are scored so too.

A skill that's crowded out says "surplus". It still connects, earns bonuses at its own value and
meets requirements. A repeat, a missed skill and one with no value take none of the twelve places,
and keep their own words. A surplus skill is still a first appearance, so a repeat of it earns
nothing, and it's the first appearance's position that settles a tie.

If one of you pays for a skill that's surplus for the other, that difficulty is listed and charged as
any other is. Its line speaks from your side, as "Split jump (skill 3) is surplus" or "isn’t surplus",
except on that skill's own downgrade card, where it's "Split jump difficulty".

## Which skills are matched

Twins are skills that were performed under one name. Your first is matched with your colleague's
first, and your second with her second, whatever either of you noted on them, missed or not. The
cards, marks, ribbons, beam picture, folding and taking a call all go by that match, in a saved
reading too. So they depend only on what the unfolded outlines show, and swapping two twins that read
alike is no difference, though it's a step of Undo.

A row that you move past its twin keeps its observations, and stays selected. A folded row stays
folded in either outline, and the row that it now matches folds too.

## Which call is charged

The cards begin with the order. All the Missed cards come next, in your outline's order, and then the
rest, skill by skill.

A credit is one skill's difficulty, one pair's bonus or one requirement. It's listed only if the two
readings pay it differently, so a requirement that both pay isn't, even if it's on different rows.

A skill's difficulty goes to its Missed card, if it has one, or else to its own downgrade, if you
differ on that. Otherwise, picture whoever pays more taking the other's calls, from the top card
down: the first to end her lead on that credit is charged. So if two calls would each lose a credit,
it's the first, and if it takes both, it's the second. In that picture, she takes the other's
observations on a skill together with its Missed call. A card's button takes just its own call, so
it may move your score by a different amount than the card shows.

A call that's charged nothing keeps its card, at 0.0. The ribbons and marked cells follow the cards,
and a card whose credits cancel marks its cells, and colors no ribbon. A reason that both outlines
give isn't marked, and a cell with several reasons for earning nothing gives one that's marked, if
it can. **The marks, ribbons and colored figures depend only on the outlines, and on the card that
the pointer is on now.** On a card, just its own show, and otherwise every card's do.

A card calls a skill what the outlines do, so one that both judges downgrade has its new name. If
only one does, it has its name as performed. If the cards speak of two skills of one name, they give
each one's position in your outline.

If the skill on a downgrade's card has "repeat" on its row in just one outline, the card says whose.
A row that says "no value" doesn't count as a repeat, even if that skill has appeared before.

## The rules that it keeps

These rules are proved, for any reading, of the functions in site/src that the page calls. Three
limits apply to them all:

- **What the page does with their answers is only tested,** and so is which change a key or a drag
  asks for. That includes Undo, the browser's storage, and all that's drawn, such as the reasons, the
  cards' sentences, the marked cells, the ribbons, what a fold hides and where the page scrolls.
- **The proofs take the code of points as they find it.** Each skill's value, family and simpler
  form, the figures for bonuses and requirements, which skills count as acro or dance, and the limit
  of 20 skills are only tested.
- **That a function doesn't crash is only tested,** except where it says so below.

### Scoring

- **The rows' credits add up to the start value, and each column to its subtotal,** counting only
  the rows in sight, however they're folded (outline.stet).
- **A skill earns its full difficulty at its first appearance, if it's among the twelve best,** and
  otherwise none. So a repeat or a missed skill earns none, in whatever order the skills are
  (outline.stet).
- **Each skill has one row, in order, and each credit is on the row that earns it** (outline.stet).
  That every series and observation has its row, in its place, is only tested.
- **No reading is paid difficulty for more than twelve skills,** and no first appearance is refused
  while a place is left. No skill is paid in place of one that's worth more, or of a later one that's
  worth the same. With twelve skills or fewer, every first appearance earns its value (scoring.stet).
- **A missed skill earns nothing, and removing it changes no other credit.** So a reading scores
  exactly as it would with its missed skills removed (scoring.stet).
- **Two neighbors in a series earn their bonus,** even if they're surplus or have missed skills
  between them. They earn nothing if a pause or a step follows the first, or either has a fall, and
  nor do skills that aren't in one series (scoring.stet).
- **Every requirement that's met is paid, once,** to the first skill or connection that meets it,
  surplus or not (scoring.stet).
- **A downgrade lowers a skill's value,** and keeps its family (skills.stet).

### Changing a reading

- **Splitting or joining never loses a skill or changes the order.** Of the buttons that regroup or
  observe, only Earlier and Later alter the order. Dropping a row onto its neighbor doesn't. None of
  those buttons, and no drop, loses or repeats a skill (readings.stet, editing.stet, dropping.stet).
- **Each of those buttons makes just the change that was asked for,** on any row, and is refused
  only where it doesn't apply. Every skill keeps its observations through a nest, a split, an unnest
  or a move, and a series closes up when a skill moves out of it (editing.stet).
- **A dropped series or skill is grouped as its new place asks,** with nothing else changed
  (dropping.stet). That a row can't be dropped on or inside itself is only tested.
- **A dropped observation moves to one skill, if that skill can have it** (dropping.stet). Which
  skill it goes to is only tested.
- **Regrouping or observing in one outline leaves the other's rows as they were,** and a refused
  change alters neither (pairs.stet). That the changed reading is then kept, as the selected
  outline's, is only tested.
- **A skill is added to both readings, after the same skill or else at the top,** with a mount always
  at the top. It joins a series only between two of that series' skills, and nothing else changes.
  It's refused only when the routine is full (pairs.stet). That it follows the skill that you
  selected is only tested.
- **Removing a skill takes it from both readings,** and changes nothing else but the join between its
  neighbors (pairs.stet).
- **Copy my reading makes your colleague's the same as yours,** and leaves yours alone (pairs.stet).

### Saved readings

- **Both judges have the same skills, each once,** in every routine and whatever was saved
  (samples.stet, notebook.stet, pairs.stet). For that, a saved reading is checked each time that it's
  read. If it fails, a sample opens as new, and a routine of your own is left unopened.
- **That check never refuses or changes the readings that the page saved for a routine of your own**
  (pairs.stet).
- **Your reading of a sample passes it** if it has that sample's skills and no impossible downgrade,
  and saving it leaves the other samples alone (notebook.stet). That the page only makes such
  readings is only tested.
- **The function that deletes a routine only runs after you say yes** (app.stet). That it deletes the
  one that you were asked about, and that nothing else ever loses one, in any tab, are only tested.

### The gap

- **Twins are matched by their order.** There's just one such match, and finding it changes no row
  and can't crash (twins.stet, findings.stet). That the same rows always get the same cards is only
  tested.
- **There's one card for each call on which the judges differ, and no other.** A call is one
  observation, one missed skill, whether two neighbors are in a series, or the order of a run of
  skills, with how its new neighbors are grouped. There are no cards just when the two outlines read
  the same, row for row (calls.stet, gap.stet, findings.stet).
- **Taking a colleague's call keeps every skill, and settles that call and no other.** It never
  changes which twins are matched. So taking them all, in any order, makes the readings agree. A
  card that's out of date changes nothing (calls.stet, findings.stet).
- **The cards add up to the whole gap,** and the figures that a card lists add up to the one in its
  heading (gap.stet, findings.stet).
- **Each credit that the readings pay differently is charged to one card, for just that
  difference,** and no other credit is charged. A skill's difficulty goes to its Missed card, or else
  to its own downgrade's card, if it has one (gap.stet). That each credit has its own line there is
  only tested, and so is which card any other goes to, beyond the next two rules.
- **An observation on a skill that either judge missed is charged with no credit** (gap.stet). That
  the notes on a skill that a judge missed never move a credit between other cards is only tested.
- **A bonus for a skill that either judge missed is only charged to an Order or a Missed card,** and
  never to a grouping or an observation (gap.stet).
- **The Order cards come first, and then all the Missed cards** (gap.stet). That the cards of each
  kind, and the rest, follow your outline is only tested.
- **There's always a card to charge.** Working out the charges can't crash, unless a sum of tenths
  overflows 64 bits (gap.stet).
- **A card's line says that a skill "is a repeat" or "is surplus" only if that's so in your
  reading.** It says "isn’t" only if that's so in your colleague's and not in yours (findings.stet,
  reasons.stet). That it says so whenever it should, and names the right skill, is only tested, and
  so is the sentence about a repeat on a downgrade's card.

### The beam picture

- **Two arcs that pass one another never share a lane,** and the longer is further out (arcs.stet).
  Which arcs there are, and that their lines and figures are drawn clear of each other, are only
  tested, with up to 20 skills.

All the rest is only tested, such as the search for a skill, the rules for names and the limit of 40
routines. The page tests read back its rows, cards, ribbons and arcs, and add up the figures on the
screen after each of a run of random keys. A script reads the pixels of the beam's numbers.
REVIEWS.md has the bugs that reviews have found.

## Known limits

- **Padding still pays through bonuses,** since a repeat connects and bonuses have no limit. Each
  different mount and dismount earns difficulty too.
- **An Order card can hide a difference in grouping.** It's charged for how its new neighbors are
  grouped, but speaks only of the order.
- **A marked cell can name a call whose card says 0.0.** If a pause and a fall both break one
  connection, the cell says "fall", though Pause may be charged.
- **In a sample, the Earlier and Later buttons can move the selected row out of sight.** Shift and an
  arrow scroll to it.
- **A sample's last change can be lost without warning,** if the browser is killed, or if two tabs
  change samples at the same moment.
- **Change names saves both names,** so it can undo another tab's change to the other one.
- **If the browser's database won't open, your routines seem to be gone,** and nothing warns of it
  until the next save.
- **In high contrast, with forced colors, no cell is marked.**

## Where the brief was silent

- A downgraded skill is its simpler form for every rule, and goes by that name. So a downgrade can
  make a repeat, or end one and so raise a start value.
- A start value has no base.
- Both judges always have the same skills. In a sample, those and the colleague's reading are fixed.
- A pause breaks a connection but leaves the series in the outline, to show what was lost.
- A change of order includes how its new neighbors are grouped.

## Stet's parts

The outlines are extra/tree_view and its `movable`, and the table of skills is extra/data_table. The
page also uses the starter's look, extra/undo, icons, tabs, toasts, tooltips, dialog, menus and
combobox. It leaves these:

- extra/sortable has no nesting, and extra/data_table's groups are one level deep and can't be
  dragged, so neither suits the outlines.
- Of widgets/combobox, it uses the list and its keys under a field of its own, but not the floating
  `Combobox`, whose list would cover the selected row.
- extra/diff_view compares text, and can't show what a difference costs.
- extra/panes would put a divider where the ribbons run, and the outlines have to scroll as one.
- Of widgets/shortcuts, it uses the commands, the key names and the key caps, but not the listener,
  since the tree takes the letters and arrows first. The letters replace the tree's search by typing.
