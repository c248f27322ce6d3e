// What the player is told after an accusation.
import ./dyes { Dye }
import ./garments { Garment, Group }
import ./sheets { Sample, Sheet, lanes_on_a_sheet }
import ./wash { Wash }

// The sheet that settles the case. It has the stain, the guilty and, as far as there's room, anyone
// who was wrongly accused, and it's run in the wash's key.
pub fn proof_sheet(wash: Wash, accused: Group) -> Sheet {
  claim result.runs == wash.key and result.lanes.has(:stain)
  claim every garment in wash.guilty.members() { result.lanes.has(:garment(garment)) }

  var lanes: List<Sample> = [:stain]
  for garment in wash.guilty.members() + accused.members() {
    sample = Sample.garment(garment)
    if lanes.size < lanes_on_a_sheet and not lanes.has(sample) { lanes.push(sample) }
  }

  Sheet { lanes, runs: wash.key }
}

// Says how the accused garments' dyes differ from the stain's.
pub fn objections(wash: Wash, accused: Group) -> List<Text> {
  var found = List<Text>()
  for garment in accused.members() {
    strays = wash.load.dyes_in(garment).filter(dye => not wash.stain.has(dye))
    if not strays.is_empty() {
      found.push("The {bare_name(garment)} has {dye_names(strays, "and")}, but the stain doesn't.")
    }
  }

  missed = wash.stain.filter(dye => not wash.load.group_has(accused, dye))
  if not missed.is_empty() {
    found.push("Nothing you named has the stain's {dye_names(missed, "or")}.")
  }

  found
}

pub fn garment_names(group: Group) -> Text {
  in_words(group.members().map(garment => "the {bare_name(garment)}"), "and")
}

pub fn dye_names(dyes: [Dye], conjunction: Str) -> Text {
  in_words(dyes.map(dye => Text(dye.label)), conjunction)
}

fn bare_name(garment: Garment) -> Text {
  if garment == :t_shirt { garment.label } else { garment.label.lower_ascii() }
}

// Joins names as a sentence would, as in "a, b and c".
pub fn in_words(names: [Text], conjunction: Str) -> Text {
  if names.size < 2 { return names.join("") }
  "{names[..names.size - 1].join(", ")} {conjunction} {names[names.size - 1]}"
}
