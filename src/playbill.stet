// What the player is told about a play: its script, its casting, and what stands in the way.
import unicode
import ./advice { RushedChange }
import ./casting
import ./gifts { Gifts, StandIn }
import ./play { Play }
import ./production { Production }
import ./prose { capitalized, letter, listed, numbers, paragraph, scenes_named }

fn minutes(count: Int) -> Text { count.with_noun("minute", "minutes") }

fn actors_named(count: Int) -> Text { count.with_noun("actor", "actors") }

pub fn summary(play: Play, actor_count: Size) -> Text {
  narrated = play.narrated_scenes().size
  aside = if narrated > 0 { " ({narrated} narrated)" } else { Text("") }
  var text = paragraph(
    "{play.title} has {play.kept_scenes().size} of its {play.scenes.size} scenes{aside}, and runs "
      + "{minutes(play.running_minutes())}. It needs {actors_named(casting.fewest_actors(play))}, "
      + "and you have {actor_count}."
  )

  for hole in play.holes() {
    fact = play.scenes[hole.missing].fact
    text.add(
      paragraph(
        "Without {hole.missing + 1}, nobody knows in {hole.scene + 1} that {fact}.",
        "  Plot hole: ",
      )
    )
  }

  if not play.has_ending() { text.add("  It has no ending.\n") }
  text
}

fn scene_notes(play: Play, at: Size) -> Text {
  scene = play.scenes[at]
  var notes: List<Text> = ["{scene.roles.size} on stage"]
  if not scene.needs.is_empty() { notes.push("needs {numbers(scene.needs)}") }
  dependents = play.kept_scenes().filter(later => play.scenes[later].needs.has(at))
  if not dependents.is_empty() { notes.push("sets up {numbers(dependents)}") }
  notes.join("; ")
}

pub fn scene_list(play: Play, actor_count: Size) -> Text {
  var text = "{play.title.upper_ascii()} ({play.genre.name})\n\n    Min Appeal\n"
  for at, scene in play.scenes {
    details = match scene.staging {
      :acted => "{"{scene.minutes}".pad_start(3)} {"*".repeat(scene.appeal)}"
      :narrated => Text("NARRATED")
      :cut => Text("-- CUT --")
    }

    label = "{"{at + 1}".pad_start(2)}  {details.pad_end(11)}"
    text.add(paragraph(scene.action, label))
    text.add("{" ".repeat(label.size)}[{scene_notes(play, at)}]\n")
  }

  "{text}\n{summary(play, actor_count)}"
}

// Shows who is on stage in each remaining scene. `credits` has an actor's name for each of the
// play's roles, or is none if the play can't be cast.
fn chart(play: Play, credits: [Text]?) -> Text {
  kept = play.kept_scenes()
  var rows: List<List<Text>> = [
    [
      "Role",
      "Style",
      "Dress",
      if credits is none { "" } else { "Actor" },
      kept.map(at => "{at + 1}".pad_start(2)).join(" "),
    ],
  ]

  for at, role in play.roles {
    if play.minutes_on_stage(at) == 0 { continue }
    actor: Text = if credits is some(names) { names[at] } else { "" }
    marks = kept.map(scene => if play.has_on_stage(at, scene) { " #" } else { " ." })
    rows.push([capitalized(role.name), role.style.name, "{role.dressing}m", actor, marks.join(" ")])
  }

  rows.push([
    "(minutes)",
    "",
    "",
    "",
    kept.map(at => "{play.scenes[at].running_minutes()}".pad_start(2)).join(" "),
  ])
  unicode.format_table(rows, [:left, :left, :right])
}

fn rushed_table(play: Play, changes: [RushedChange]) -> Text {
  var rows: List<List<Text>> = [["  Scenes", "Change", "Costume", "Takes", "Has"]]
  for change in changes {
    to = play.roles[change.to]
    rows.push([
      "  {change.exit + 1} to {change.entrance + 1}",
      "{play.roles[change.from].name} to {to.name}",
      to.costume,
      "{to.dressing}m",
      "{play.minutes_between(change.exit, change.entrance)}m",
    ])
  }

  unicode.format_table(rows, [:left, :left, :left, :right, :right])
}

pub fn obstacle(play: Play, actor_count: Size) -> Text {
  match advice.obstacle(play, actor_count) {
    :crowded(scenes) => paragraph(
      "There are too many people on stage in {scenes_named(scenes)} for {actors_named(actor_count)}."
    )
    :tangled(roles, rushed) => {
      names = listed(roles.map(role => play.roles[role].name))
      var text = paragraph(
        "{actors_named(actor_count)} can't cover {names}. Too many of them share scenes"
          + if rushed.is_empty() { "." } else { ", or leave no time to change:" }
      )

      if not rushed.is_empty() { text.add(rushed_table(play, rushed)) }
      text
    }
  }
}

// It's empty if nobody stands in.
pub fn stand_in_sentence(stand_ins: [StandIn]) -> Text {
  if stand_ins.is_empty() { return "" }
  swaps = stand_ins.map(swap => "{swap.actor} plays {swap.role} instead of {swap.instead_of}")
  paragraph("The roles that you gave don't all fit together, so {listed(swaps)}.")
}

// Returns the name of the role's actor, with a star if it was given to them.
fn credit(production: Production, gifts: Gifts, role: Size) -> Text {
  actor = production.actors[production.actor_of[role] else return ""]
  if gifts.is_given_to(role, actor) { "{actor.name}*" } else { actor.name }
}

pub fn cast_list(production: Production, gifts: Gifts) -> Text {
  credits = List.filled_by(production.play.roles.size, role => credit(production, gifts, role))
  "{chart(production.play, credits)}\nEvery role is cast, with time to change.\n"
    + stand_in_sentence(gifts.stand_ins(production))
}

// Takes the place of the cast list, for a play that this many actors can't cast.
pub fn uncast_list(play: Play, actor_count: Size) -> Text {
  "{chart(play, none)}\n{obstacle(play, actor_count)}"
}

pub fn hint(play: Play, script_at: Int, actor_count: Size) -> Text {
  name = letter(script_at).lower_ascii()
  paragraph(match advice.shortest_cuts(play, actor_count) {
    none => "No more cutting will help. Start afresh with: restore {name}"
    some([]) => "It can be cast as it stands."
    some(cuts) =>
      "The stage manager, who has a stopwatch but has never followed the plot, suggests:\n"
        + "cut {name} {cuts.map(at => "{at + 1}").join(" ")}"
  })
}
