@import "stet/look";

@palette { color: #3b4cc0; gray: warm }

/* Each judge has a color, and a third is kept for what they disagree on. */
:root {
  --font-heading: "Iowan Old Style", Charter, Georgia, "Liberation Serif", serif;
  --paper: light-dark(#f7f3ec, #171614);
  --sheet: light-dark(#fffefb, #211f1d);
  --rule: light-dark(#e4ddd0, #3a3632);
  --mine: light-dark(#3b4cc0, #a3afff);
  --theirs: light-dark(#0b7268, #62d0c1);
  --dispute: light-dark(#b93c0b, #ffa071);
  --dispute-wash: light-dark(#ffe6d5, #4a2a1a);
  --heading-height: 38px;

  /* The code needs these five too, and sizes.stet reads them from here. The last two are what a row
     keeps clear above it, and what it leaves below for the panel in detail.css. */
  --row-height: 28px;
  --gutter-width: 56px;
  --scores-strip: 52px;
  --row-margin: 7px;
  --detail-room: 140px;

  /* The start values are stuck to the top of the window, if they're above the toolbar. */
  --scores-height: 0px;
}

@media (880px <= width < 1220px) { :root { --scores-height: var(--scores-strip) } }

/* A row that's scrolled into view has to clear the toolbar above it and the detail below. The room
   for the toolbar, which scrolling.stet measures, is on the rows, or else typing in its box would
   scroll the page. */
html { scroll-padding-block: var(--scores-height) var(--detail-room) }
[role="treeitem"] { scroll-margin-top: calc(var(--toolbar-room) + var(--row-margin)) }
html, body { background: var(--paper) }

.mine { --judge: var(--mine) }
.theirs { --judge: var(--theirs) }

/* The headings, the rows and the totals share these columns. */
.cell {
  flex: none;
  width: 54px;
  padding-inline: 5px;
  text-align: right;
  white-space: nowrap;
  font-variant-numeric: tabular-nums;
}

.cell-bonus { width: 58px }
.cell-requirement { width: 74px }

@container (width < 425px) {
  .cell { width: 46px; padding-inline: 2px }
  .cell-bonus { width: 48px }
  .cell-requirement { width: 57px }
}

/* A card's number, which is on the rows that it's about too. */
.flag {
  flex: none;
  width: 18px;
  border-radius: 50%;
  background: var(--rule);
  color: var(--foreground);
  font-size: 11px;
  font-weight: 700;
  line-height: 18px;
  text-align: center;
}

.flag.costly { background: var(--dispute); color: var(--sheet) }
