// Finds the code's skills by any part of their names.
import unicode
import ./skills { Skill }

// How well some text fits a name, from the best to the worst.
type Fit = whole | start | word | inside

// The best match is first. Those that fit equally well are in the code's order.
pub fn skills_matching(typed: Str) -> List<Skill> {
  wanted = unicode.words(unicode.lower(typed)).join(" ")
  if wanted.is_empty() { return [] }
  found = Skill.all.filter_map(skill => fit_of(skill, wanted).map(fit => (fit, skill)))
  found.sorted_by(it => Int(it.0)).map(it => it.1)
}

// A space will do for a hyphen, as in "round off".
fn fit_of(skill: Skill, wanted: Str) -> Fit? {
  name = skill.label.lower_ascii()
  spellings = [name, name.replace("-", " ")]
  if spellings.any(it => it == wanted) { return :whole }
  if spellings.any(it => it.starts_with(wanted)) { return :start }
  if spellings.any(it => it.contains(" {wanted}")) { return :word }
  if spellings.any(it => it.contains(wanted)) { :inside } else { none }
}
