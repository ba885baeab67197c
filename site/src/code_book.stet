// The invented code, written out from the same tables and constants that score a routine.
import fields
import extra/data_table
import ./code { Requirement }
import ./desk
import ./pairs { Side }
import ./scoring
import ./skills { Grade, Skill }
import ./wording { points }

pub view CodeBook() {
  // A key that's pressed down here mustn't change an outline that's out of sight.
  <section
    id="code"
    aria-labelledby="code-title"
    tabindex="-1"
    on.keydown={event.stop_propagation()}
  >
    <h2 id="code-title">"The code"</h2>
    <p class="lead">
      "This code is invented, and no federation uses it. "
      "A start value is difficulty, plus bonuses, plus requirements."
    </p>
    <div class="book">
      <div><Rules/></div>
      <div><h3>"The skills"</h3><SkillTable/></div>
    </div>
  </section>
}

view Rules() {
  <h3>"1. Difficulty"</h3>
  <p>
    "A skill earns its value at its first appearance. "
    "A repeat earns no difficulty, but can still connect and meet a requirement."
  </p>
  <ul class="values">
    for grade in Grade.all.filter(it => it != :unrated) {
      <li><b>{grade.letter}</b>" {points(grade.tenths)}"</li>
    }
  </ul>
  <p>
    "Only the twelve skills that are worth most earn difficulty. "
    "A downgraded skill goes by its new value, and a repeat takes no place. "
    "Where skills of one value compete for the last places, the later ones count. "
    "A skill that’s crowded out is "
    <b>"surplus"</b>
    ". It still connects, earns bonuses at its own value and meets requirements."
  </p>
  <h3>"2. Bonuses"</h3>
  <p>
    "A series earns a bonus for each connected pair of neighbors, by what the two are worth together."
  </p>
  <ul class="values">
    <li>"From {points(code.small_bonus_from)} " <b>"+0.1"</b></li>
    <li>"From {points(code.large_bonus_from)} " <b>"+0.2"</b></li>
  </ul>
  <h3>"3. Requirements"</h3>
  <p>
    "Each is worth {points(code.requirement_tenths)}, and is paid once, to the first row that meets it."
  </p>
  <ul class="requirements">
    for requirement in Requirement.all {
      <li>
        <div><b>{requirement.label}</b><small>{requirement.wording}</small></div>
        <Tick requirement={requirement} side={:mine} judge="You"/>
        <Tick requirement={requirement} side={:theirs} judge={desk.colleague}/>
      </li>
    }
  </ul>
  <h3>"4. Observations"</h3>
  <p>
    "A "
    <b>"pause"</b>
    " or an "
    <b>"extra step"</b>
    " after a skill breaks its connection to the next."
  </p>
  <p>
    "A "
    <b>"downgrade"</b>
    ", such as a short turn, makes a skill its simpler form for every rule. "
    "So it can become a repeat, or make a later skill one. "
    "A downgrade can also end a repeat, and so raise a start value."
  </p>
  <p>
    "A skill with a "
    <b>"fall"</b>
    " keeps its difficulty, but connects to neither neighbor and meets no requirement."
  </p>
  <p>"A " <b>"wobble"</b> " is for the execution panel, and changes nothing here."</p>
  <h3>"5. Missed skills"</h3>
  <p>
    "A reading is scored as if a "
    <b>"missed"</b>
    " skill had been removed. So it isn’t a first appearance, its observations count for nothing, "
    "its neighbors in a series connect past it, and a dismount before it can be last."
  </p>
}

view Tick(requirement: Requirement, side: Side, judge: Str) {
  is_met = scoring.first_to_meet(desk.reading(side).entries, requirement) is not none

  <span class="tick tick-{side.name}" class.unmet={not is_met}>
    if is_met { "✓ {judge}" } else { "✗ {judge}" }
  </span>
}

data Listing { name: Text, family: Text, value: Text, downgrade: Text }
Listing is fields.Fields

fn listing_of(skill: Skill) -> Listing {
  Listing {
    name: skill.label,
    family: skill.family.label,
    value: "{skill.grade.letter} · {points(skill.grade.tenths)}",
    downgrade: if skills.downgrade_of(skill) is some(it) {
      "{it.fault} → {it.to.label}"
    } else {
      ""
    },
  }
}

view SkillTable() {
  live columns = [
    data_table.column("name", "Skill", width: 130),
    data_table.column("family", "Family", width: 140),
    data_table.column("value", "Value", width: 84),
    data_table.column("downgrade", "If downgraded", width: 210),
  ]
  live listings = Skill.all.map(listing_of)
  live table = data_table.table(@listings, it => it.name, @columns, is_paged: false)

  <data_table.Search table={@table} label="Find a skill"/>

  // The box keeps its height, so that the page doesn't jump during a search.
  <div class="skills">
    <data_table.Table table={@table} label="Skills" cards={false} style.max-height="100%"/>
  </div>
}
