// The two start values, and the calls that separate them.
import ./cards { Card }
import ./comparison
import ./desk
import ./requests
import ./scoring { start_value }
import ./scrolling
import ./wording { points, signed_points }

pub view Scoreboard(...div) {
  <div ...>
    <dl class="scores">
      <div class="score-mine"><dt>"You"</dt><dd>{points(start_value(desk.mine))}</dd></div>
      <div class="score-theirs">
        <dt title={desk.colleague}>{desk.colleague}</dt><dd>{points(start_value(desk.theirs))}</dd>
      </div>
    </dl>
    <a class="jump" href="#why">{headline()}</a>
  </div>
}

pub view GapPanel(...aside) {
  <aside id="why" aria-label="Why you differ" tabindex="-1" ...>
    <h2 aria-live="polite">{headline()}</h2>
    if comparison.cards.is_empty() and not desk.is_empty {
      <p class="hint">
        "Your two readings match row for row. "
        "Change a row to see what it’s worth, or try another routine."
      </p>
    }
    <ol>
      for card in comparison.cards { <CardView card={card}/> }
    </ol>
    if comparison.cards.size > 1 {
      <p class="hint">
        "Each credit that you two pay differently is on one card. A skill’s difficulty goes to its "
        "Missed card, or else to its own downgrade. Otherwise, picture whoever pays more taking the "
        "other’s calls from the top: the first to end her lead on that credit is charged. The order "
        "comes first, and then the Missed cards. With a Missed call she takes the other’s "
        "observations on that skill too, so an observation on a skill that either of you missed is "
        "charged nothing. A button takes just its own call, so it may move your score by a "
        "different amount."
      </p>
    }
  </aside>
}

fn headline() -> Text {
  if desk.is_empty { return "There’s nothing to compare yet." }
  if comparison.cards.is_empty() { return "You agree on every call." }
  if comparison.gap == 0 { return "Level, but you saw it differently." }
  direction = if comparison.gap < 0 { "below" } else { "above" }
  "You’re {points(comparison.gap)} {direction} {desk.colleague}. Here’s why."
}

view CardView(card: Card) {
  <li
    class="gap-card"
    class.costly={card.charge.tenths != 0}
    on.pointerenter={comparison.point_at(card.number)}
    on.pointerleave={comparison.point_at(none)}
  >
    <h3>
      <span class="flag" class.costly={card.charge.tenths != 0}>"{card.number} "</span>
      <span class="title">"{card.title} "</span>
      <span class="amount">{signed_points(card.charge.tenths)}</span>
    </h3>
    <p>{card.sentence}</p>
    for i, (label, tenths) in card.listed key i {
      <div class="credit"><span>"{label} "</span><b>{signed_points(tenths)}</b></div>
    }
    <footer>
      <button
        class="small"
        aria-label="Take {desk.colleague}’s call {card.number}"
        on.click={
          // The next card slides into this one's place, and a double click mustn't take that too.
          if event.click_count <= 1 { requests.make(:take_call(card.charge.call, card.rows[0])) }
        }
      >
        "Take {desk.colleague}’s call"
      </button>
      <button
        class="small ghost"
        aria-label="Go to row of call {card.number}"
        on.click={scrolling.go_to(card.rows[0])}
      >
        "Go to row"
      </button>
    </footer>
  </li>
}
