// The morning's review of a show, and the count at the box office.
import ./play { Hole, Play }
import ./production { Production }
import ./prose { capitalized, listed, money, paragraph, scenes_named }
import ./review { Stars, full_evening_minutes }
import ./tour { Show }

const papers = ["Bugle", "Courier", "Gazette", "Clarion", "Examiner"]

// Each line of a notice starts like this, to set it off as a clipping.
const margin = "  | "

table headlines(stars: Stars) -> [Str; 3] {
  1 => ["THE BUS LEAVES AT NINE. BE UNDER IT", "AN APOLOGY IS OWED", "THE SEATS WERE COMFORTABLE"]
  2 => ["A BRAVE ATTEMPT AT SOMETHING", "SOME ASSEMBLY REQUIRED", "IT KEPT US OUT OF THE RAIN"]
  3 => ["A DECENT NIGHT OUT", "MOSTLY A PLAY", "WORTH THE WALK, IF YOU LIVE NEARBY"]
  4 => ["STOP THAT BUS AND KEEP IT", "A SMALL COMPANY, A LARGE EVENING", "EVEN THE VICAR STAYED AWAKE"]
  5 => ["A TRIUMPH ON FOUR WHEELS", "WE SHALL TELL OUR GRANDCHILDREN", "NOT A DRY EYE OR AN EMPTY HAT"]
}

table acting_remark(tenths: Int) -> Str {
  ..=24   => "The acting was largely audible."
  25..=32 => "The acting was willing, if miscast."
  33..=39 => "The acting was sound."
  else    => "The acting was superb."
}

table script_remark(kept_percent: Int) -> Str {
  ..=39   => "What we saw was less a play than a sample."
  40..=69 => "The script has been pruned with an ax."
  70..=99 => "We missed a scene or two."
  else    => "Not a line was lost."
}

fn narration_remark(scenes: [Size]) -> Text {
  "{capitalized(scenes_named(scenes))} {if scenes.size == 1 { "was" } else { "were" }} only narrated."
}

fn busiest_remark(production: Production) -> Text? {
  parts = List.filled_by(production.actors.size, actor => roles_of(production, actor))
  busiest = try parts.find_max_by(roles => roles.size)
  if parts[busiest].size < 2 { return none }
  "{production.actors[busiest].name} appeared as {listed(parts[busiest])}"
    + if parts[busiest].size > 2 { ", and should lie down." } else { "." }
}

fn roles_of(production: Production, actor: Int) -> List<Text> {
  var names = List<Text>()
  for at, role in production.play.roles {
    if production.actor_of[at] == actor { names.push(role.name) }
  }

  names
}

fn complaint(play: Play, hole: Hole, turn: Int) -> Text {
  fact = play.scenes[hole.missing].fact
  scene = hole.scene + 1
  match turn % 3 {
    0 => "Scene {scene} assumes we know that {fact}. Nobody told us."
    1 => "In scene {scene}, it seems that {fact}. Since when?"
    else => "We gather from scene {scene} that {fact}. This was news."
  }
}

// `issue` varies the wording from one night to the next.
pub fn notice(show: Show, issue: Size) -> Text {
  play = show.production.play
  verdict = show.review
  var remarks: List<Text> = [
    "{play.title} played to {show.audience.with_noun("person", "people")}.",
    script_remark(verdict.kept_percent),
  ]

  if not verdict.narrated.is_empty() { remarks.push(narration_remark(verdict.narrated)) }
  remarks.push(acting_remark(verdict.acting_tenths))
  if busiest_remark(show.production) is some(remark) { remarks.push(remark) }
  if not verdict.has_ending { remarks.push("It didn't so much end as stop.") }
  if verdict.minutes < full_evening_minutes {
    remarks.push("It was over in {verdict.minutes} minutes, and we had paid for an hour.")
  }

  stars = "*".repeat(verdict.stars).pad_end(5, '.')
  masthead = "The {papers[issue % papers.size]}   [{stars}]   {headlines(verdict.stars)[issue % 3]}"
  var text = "{margin}{masthead}\n{margin.trim_end()}\n"
  text.add(paragraph(remarks.join(" "), margin: margin))
  for at, hole in verdict.holes {
    text.add(paragraph(complaint(play, hole, issue + at), "Plot hole: ", margin))
  }

  text
}

pub fn box_office(show: Show) -> Text {
  takings = show.takings
  "Tickets {money(takings.tickets)}, less refunds {money(takings.refunds)}, plus "
    + "{money(takings.hat)} in the hat: you take {money(takings.total())}.\n"
}
