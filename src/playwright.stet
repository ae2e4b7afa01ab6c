// Writes a play by weaving a main plot, two subplots and an interlude around four leads.
import random { Rng }
import ./chance
import ./play { Genre, Minutes, Play, Role, Scene, Style }
import ./plots { Plot }
import ./prose

const lead_words = ["hero", "friend", "villain", "elder"]
const part_words = ["first", "second"]

const young_names: List<Text> = [
  "Rosalba", "Florian", "Perpetua", "Jasper", "Isolde", "Lucan", "Mirabel", "Tobias", "Odile",
  "Crispin",
]

const villain_names: List<Text> = [
  "Count Mordant", "Lady Vex", "Baron Skulk", "Madame Thorn", "Sir Malvo",
]

const elder_names: List<Text> = [
  "Aunt Agatha", "Old Barnaby", "Duke Osric", "Dame Winifred", "Judge Plum",
]

const things: List<Text> = [
  "Ruby", "Crown", "Teapot", "Locket", "Trombone", "Chalice", "Slipper", "Compass",
]

const places: List<Text> = [
  "Padua", "Bohemia", "Illyria", "Antwerp", "Ravenna", "Tintagel", "Seville",
]

// Most of these are quick, since a lead who can never double makes a play too hard to tour.
const lead_costumes: List<(Text, Minutes)> = [
  ("a sash", 1),
  ("a feathered hat", 1),
  ("a cloak", 2),
  ("a waistcoat", 2),
  ("a powdered wig", 4),
  ("doublet and hose", 6),
  ("forty buttons", 10),
]

// What a word in a plot stands for.
data Word { word: Text, meaning: Text, role: Size? = none }

// A plot as it's being woven in. `placed` has the position in the play of each beat so far.
data Thread { plot: Plot, words: List<Word>, placed: List<Size> = [] }

fn Thread.fill(self, text: Str) -> Text {
  var filled: Text = text
  for each in @words {
    filled = filled.replace("${each.word}", each.meaning).replace("~{each.word}", each.meaning)
  }

  filled
}

fn Thread.on_stage(self, text: Str) -> List<Size> {
  @words.filter_map(each => if text.contains("${each.word}") { each.role } else { none })
}

// Whether the next beat kills somebody who has yet to come on in one of the other plots.
fn Thread.has_to_wait(self, others: [Thread]) -> Bool {
  victim = @plot.beats[@placed.size].victim else return false
  others.any(other => {
    other.plot.beats[other.placed.size..].any(beat => beat.action.contains("${victim}"))
  })
}

fn Thread.add_next_scene(edit self, edit scenes: List<Scene>, edit rng: Rng, is_main: Bool) {
  beat = @plot.beats[@placed.size]
  scene = Scene {
    action: prose.capitalized(@fill(beat.action)),
    fact: @fill(beat.fact),
    roles: @on_stage(beat.action),
    needs: beat.needs.map(need => @placed[need]),
    minutes: if is_main { rng.between(6, 12) } else { rng.between(3, 8) },
    appeal: if is_main { rng.between(2, 5) } else { rng.between(1, 4) },
  }

  @placed.push(scenes.size)
  scenes.push(scene)
}

fn new_leads(edit rng: Rng, genre: Genre) -> List<Role> {
  names = rng.sample(young_names, 2)
    + [chance.pick(edit rng, villain_names), chance.pick(edit rng, elder_names)]
  comic_chance = match genre {
    :comedy => 0.9
    :adventure => 0.6
    :mystery => 0.4
    :tragedy => 0.1
  }

  var leads = List<Role>()
  for at, (costume, dressing) in rng.sample(lead_costumes, names.size) {
    style: Style = if rng.chance(comic_chance) { :comic } else { :serious }
    leads.push(Role { name: names[at], style, costume, dressing })
  }

  leads
}

// Adds the plot's own parts to the play's roles.
fn start_thread(plot: Plot, shared_words: [Word], edit roles: List<Role>) -> Thread {
  var words = copy shared_words
  for at, part in plot.parts {
    words.push(Word { word: part_words[at], meaning: part.name, role: roles.size })
    roles.push(part)
  }

  Thread { plot, words }
}

// Has the ending rely on a subplot too, which puts one more person on stage for it.
fn tie_in(edit ending: Scene, subplot: Thread) {
  ending.action.add(" {prose.capitalized(subplot.fill(subplot.plot.payoff))}")
  ending.roles.extend(subplot.on_stage(subplot.plot.payoff))
  ending.needs.extend(subplot.placed.last_items(1))
}

pub fn write(edit rng: Rng, genre: Genre) -> Play {
  var roles = new_leads(edit rng, genre)
  var words: List<Word> = [
    Word { word: "thing", meaning: chance.pick(edit rng, things) },
    Word { word: "place", meaning: chance.pick(edit rng, places) },
  ]

  for at, lead in roles {
    words.push(Word { word: lead_words[at], meaning: lead.name, role: at })
  }

  var main = start_thread(chance.pick(edit rng, plots.main_plots(genre)), words, edit roles)
  var others = List<Thread>()
  for plot in rng.sample(plots.subplots, 2) + rng.sample(plots.interludes, 1) {
    others.push(start_thread(plot, words, edit roles))
  }

  // The main plot opens and closes the play. In between, the plots take turns at random.
  var turns: List<Size?> = List.filled(main.plot.beats.size - 2, none)
  for at, other in others { turns.grow_by(other.plot.beats.size, at) }
  rng.shuffle(edit turns)
  turns.insert(0, none)
  turns.push(none)

  var scenes = List<Scene>(), main_turns_owed = 0
  for turn in turns {
    match turn {
      some(at) => others[at].add_next_scene(edit scenes, edit rng, false)
      none => main_turns_owed += 1
    }

    while main_turns_owed > 0 and not main.has_to_wait(others) {
      main.add_next_scene(edit scenes, edit rng, true)
      main_turns_owed -= 1
    }
  }

  edit ending = scenes[turns.size - 1]
  tie_in(edit ending, others[0])
  if rng.chance(0.25) { tie_in(edit ending, others[1]) }
  ending.needs.sort()
  ending.appeal = 5

  Play(main.fill(chance.pick(edit rng, main.plot.titles)), genre, roles, scenes)
}
