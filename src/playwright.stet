// Writes a play by weaving a main plot, two subplots and an interlude around four leads.
// A seed has to keep its summer, so the random numbers here have to be drawn in the same order.
import random { Rng }
import ./chance
import ./play { Genre, Minutes, Play, Role, Scene, Style }
import ./plots { Plot }
import ./prose

const lead_words = ["hero", "friend", "villain", "elder"]
const part_words = ["first", "second"]

const young_names: List<Text> = [
  "Rosalba", "Florian", "Perpetua", "Jasper", "Isolde", "Lucan", "Mirabel", "Tobias", "Odile",
  "Crispin",
]

const villain_names: List<Text> = [
  "Count Mordant", "Lady Vex", "Baron Skulk", "Madame Thorn", "Sir Malvo",
]

const elder_names: List<Text> = [
  "Aunt Agatha", "Old Barnaby", "Duke Osric", "Dame Winifred", "Judge Plum",
]

const things: List<Text> = [
  "Ruby", "Crown", "Teapot", "Locket", "Trombone", "Chalice", "Slipper", "Compass",
]

const places: List<Text> = [
  "Padua", "Bohemia", "Illyria", "Antwerp", "Ravenna", "Tintagel", "Seville",
]

// Most of these are quick, since a lead who can never double makes a play too hard to tour.
const lead_costumes: List<(Text, Minutes)> = [
  ("a sash", 1),
  ("a feathered hat", 1),
  ("a cloak", 2),
  ("a waistcoat", 2),
  ("a powdered wig", 4),
  ("doublet and hose", 6),
  ("forty buttons", 10),
]

// What a word in a plot stands for.
data Word { word: Text, meaning: Text, role: Size? = none }

// A plot as it's being woven in. `placed` has the position in the play of each beat so far.
data Thread { plot: Plot, words: List<Word>, placed: List<Size> = [] }

fn Thread.fill(self, text: Str) -> Text {
  var filled: Text = text
  for each in @words {
    filled = filled.replace("${each.word}", each.meaning).replace("~{each.word}", each.meaning)
  }

  filled
}

fn Thread.on_stage(self, text: Str) -> List<Size> {
  @words.filter_map(each => if text.contains("${each.word}") { each.role } else { none })
}

// Whether the next beat kills somebody who has yet to come on in one of the side plots.
fn Thread.has_to_wait(self, sides: [Thread]) -> Bool {
  victim = @plot.beats[@placed.size].victim else return false
  sides.any(side => {
    side.plot.beats[side.placed.size..].any(beat => beat.action.contains("${victim}"))
  })
}

fn Thread.add_next_scene(edit self, edit scenes: List<Scene>, edit rng: Rng, is_main: Bool) {
  beat = @plot.beats[@placed.size]
  scene = Scene {
    action: prose.capitalized(@fill(beat.action)),
    fact: @fill(beat.fact),
    roles: @on_stage(beat.action),
    needs: beat.needs.map(need => @placed[need]),
    minutes: if is_main { rng.between(6, 12) } else { rng.between(3, 8) },
    appeal: if is_main { rng.between(2, 5) } else { rng.between(1, 4) },
  }

  @placed.push(scenes.size)
  scenes.push(scene)
}

fn new_leads(edit rng: Rng, genre: Genre) -> List<Role> {
  names = rng.sample(young_names, 2)
    + [chance.pick(edit rng, villain_names), chance.pick(edit rng, elder_names)]
  comic_chance = match genre {
    :comedy => 0.9
    :adventure => 0.6
    :mystery => 0.4
    :tragedy => 0.1
  }

  var leads = List<Role>()
  for at, (costume, dressing) in rng.sample(lead_costumes, names.size) {
    style: Style = if rng.chance(comic_chance) { :comic } else { :serious }
    leads.push(Role { name: names[at], style, costume, dressing })
  }

  leads
}

// Returns the words that all of a play's plots share.
fn choose_words(edit rng: Rng, leads: [Role]) -> List<Word> {
  var words: List<Word> = [
    Word { word: "thing", meaning: chance.pick(edit rng, things) },
    Word { word: "place", meaning: chance.pick(edit rng, places) },
  ]

  for at, lead in leads {
    words.push(Word { word: lead_words[at], meaning: lead.name, role: at })
  }

  words
}

// Adds the plot's own parts to the play's roles.
fn start_thread(plot: Plot, shared_words: [Word], edit roles: List<Role>) -> Thread {
  var words = copy shared_words
  for at, part in plot.parts {
    words.push(Word { word: part_words[at], meaning: part.name, role: roles.size })
    roles.push(part)
  }

  Thread { plot, words }
}

// Which plot has the next scene. A side plot is a subplot or the interlude.
type Turn = main_plot | side_plot(at: Size)

// Returns a turn for each beat. The main plot opens and closes the play, and in between the plots
// take turns at random.
fn deal_turns(edit rng: Rng, main: Thread, sides: [Thread]) -> List<Turn> {
  var turns = List.filled(main.plot.beats.size - 2, Turn.main_plot)
  for at, side in sides { turns.grow_by(side.plot.beats.size, :side_plot(at)) }
  rng.shuffle(edit turns)
  turns.insert(0, :main_plot)
  turns.push(:main_plot)
  turns
}

// Returns a scene for each turn. Nobody may come on after dying, so the main plot puts off a death,
// and the beats that follow it, until the side plots have finished with the victim. It's owed the
// turns that it misses, and takes them as soon as it can.
fn weave(edit rng: Rng, turns: [Turn], edit main: Thread, edit sides: [Thread]) -> List<Scene> {
  var scenes = List<Scene>(), main_turns_owed = 0
  for turn in turns {
    match turn {
      :main_plot => main_turns_owed += 1
      :side_plot(at) => sides[at].add_next_scene(edit scenes, edit rng, is_main: false)
    }

    while main_turns_owed > 0 and not main.has_to_wait(sides) {
      main.add_next_scene(edit scenes, edit rng, is_main: true)
      main_turns_owed -= 1
    }
  }

  scenes
}

// Has the ending rely on a subplot too, which puts one more person on stage for it.
fn tie_in(edit ending: Scene, subplot: Thread) {
  ending.action.add(" {prose.capitalized(subplot.fill(subplot.plot.payoff))}")
  ending.roles.extend(subplot.on_stage(subplot.plot.payoff))
  ending.needs.extend(subplot.placed.last_items(1))
}

// The ending pays off the first subplot, and sometimes the second. It always has the most appeal.
fn tie_up(edit rng: Rng, edit ending: Scene, first: Thread, second: Thread) {
  tie_in(edit ending, first)
  if rng.chance(0.25) { tie_in(edit ending, second) }
  ending.needs.sort()
  ending.appeal = 5
}

pub fn write(edit rng: Rng, genre: Genre) -> Play {
  var roles = new_leads(edit rng, genre)
  words = choose_words(edit rng, roles)
  var main = start_thread(chance.pick(edit rng, plots.main_plots(genre)), words, edit roles)
  var sides = List<Thread>()
  for plot in rng.sample(plots.subplots, 2) + rng.sample(plots.interludes, 1) {
    sides.push(start_thread(plot, words, edit roles))
  }

  turns = deal_turns(edit rng, main, sides)
  var scenes = weave(edit rng, turns, edit main, edit sides)
  tie_up(edit rng, edit scenes[scenes.size - 1], sides[0], sides[1])
  Play(main.fill(chance.pick(edit rng, main.plot.titles)), genre, roles, scenes)
}
