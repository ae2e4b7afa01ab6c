// All that chance decides about a summer: the actors, the towns and the plays. It's drawn before
// the bus leaves, so a seed gives the same summer whatever the player then does.
import random { Rng }
import ./chance
import ./play { Genre, Play }
import ./playwright
import ./production { Actor }
import ./review { Critic }

pub const nights = 10
const starting_actors = 6
const roads_per_night = 3
const nights_with_a_recruit = 4
const script_count = 7

pub data Member {
  actor: Actor,
  quirk: Text,
  wage: Size,
  roles_played: Size = 0,
  is_leaving: Bool = false,
}

pub data Recruit { member: Member, fee: Size }

pub data Town {
  name: Text,
  fuel: Size,
  seats: Size,
  taste: Genre,
  critic: Critic,
  recruit: Recruit? = none,
}

// `roads` has the choice of towns for each night.
pub data Season { company: List<Member>, roads: List<List<Town>>, plays: List<Play> }

const names: List<Text> = [
  "Ada", "Basil", "Cleo", "Dev", "Edith", "Femi", "Greta", "Hugo", "Ines", "Jun", "Kit", "Lola",
  "Milo", "Nadia", "Otto", "Priya",
]

const quirks: List<Text> = [
  "dies beautifully",
  "can cry from either eye",
  "once understudied a horse",
  "is audible in the next county",
  "has never read to the end of a play",
  "gets bus-sick",
  "does all accents as Welsh",
  "sleeps in the wig basket",
  "was nearly in a film",
  "pauses",
  "bows to any loud noise",
  "knows everyone else's lines",
  "owns a sword, nobody knows why",
  "stays in character at breakfast",
]

const town_starts: List<Text> = [
  "Nether", "Chipping", "Much", "Long", "Great", "Market", "Upper", "Little",
]

const town_ends: List<Text> = [
  "Wallow", "Dithering", "Mumble", "Snoring", "Gander", "Puddle", "Thrupp", "Bother", "Marrow",
]

fn draw_members(edit rng: Rng, count: Size) -> List<Member> {
  drawn_quirks = rng.sample(quirks, count)
  var members = List<Member>()
  for at, name in rng.sample(names, count) {
    // Everyone is good at something.
    strong = rng.between(3, 5)
    other = rng.between(1, 4)
    (comic, serious) = if rng.chance(0.5) { (strong, other) } else { (other, strong) }
    wage = 3 * (comic + serious) + rng.between(-2, 2)
    members.push(Member { actor: Actor { name, comic, serious }, quirk: drawn_quirks[at], wage })
  }

  members
}

// Bigger halls tend to be further away.
fn draw_town(edit rng: Rng, name: Str) -> Town {
  seats = 10 * rng.between(8, 18)
  Town {
    name,
    fuel: seats / 3 + rng.between(-15, 15),
    seats,
    taste: chance.pick(edit rng, Genre.all),
    critic: chance.pick(edit rng, Critic.all),
  }
}

fn draw_roads(edit rng: Rng) -> List<List<Town>> {
  all_names = town_starts.flat_map(start => town_ends.map(end => "{start} {end}"))
  var roads = List<List<Town>>()
  for choice in rng.sample(all_names, (nights - 1) * roads_per_night).chunks(roads_per_night) {
    roads.push(choice.map(name => draw_town(edit rng, name)))
  }

  festival = Town {
    name: "the Harvest Festival",
    fuel: 40,
    seats: 300,
    taste: chance.pick(edit rng, Genre.all),
    critic: :savage,
  }

  roads.push([festival])
  roads
}

pub fn draw(seed: Int) -> Season {
  var rng = random.new(seed)
  var company = draw_members(edit rng, starting_actors + nights_with_a_recruit)
  recruits = company.split_off(starting_actors)

  // Nobody is looking for work on the first three nights or the last, so the company has to shrink.
  var roads = draw_roads(edit rng)
  for at, night in rng.sample(List.filled_by(nights - 4, n => n + 3), recruits.size) {
    road = rng.below(roads_per_night)
    roads[night][road].recruit = Recruit { member: recruits[at], fee: 4 * recruits[at].wage }
  }

  var genres = copy Genre.all[..], plays = List<Play>()
  rng.shuffle(edit genres)
  while plays.size < script_count {
    play = playwright.write(edit rng, genres[plays.size % genres.size])
    if not plays.any(other => shares_main_plot(other, play)) { plays.push(play) }
  }

  Season { company, roads, plays }
}

// The first part after the four leads belongs to the main plot, so it tells the plots apart.
fn shares_main_plot(first: Play, second: Play) -> Bool {
  first.roles[4].name == second.roles[4].name
}
