// The search for a casting. It only proposes one, and the production module has the last word.
import ./play { Play }
import ./production { Actor, Production, find_clash }

// A set of roles, with a bit for each position in the play.
type Roles = Int

// What a pair of roles for one actor costs a casting, in minutes on stage times skill. Without it
// the best actor would be given every role that fits, while the others sat on the bus.
const doubling_cost = 25

fn only(role: Int) -> Roles { 1 << role }

fn has(roles: Roles, role: Int) -> Bool { (roles & only(role)) != 0 }

fn remaining_roles(play: Play) -> List<Size> {
  List
    .filled_by(play.roles.size, role => Size(role))
    .filter(role => play.minutes_on_stage(role) > 0)
}

// Returns, for each role, the others that can't be played by the same actor.
fn rivals_of(play: Play) -> List<Roles> {
  var rivals: List<Roles> = List.filled(play.roles.size, 0)
  for from in 0..play.roles.size {
    for to in 0..play.roles.size {
      if from != to and find_clash(play, from, to) is not none {
        rivals[from] |= only(to)
        rivals[to] |= only(from)
      }
    }
  }

  rivals
}

// `given` has the roles that each actor holds so far.
fn can_share_out(roles: [Size], rivals: [Roles], edit given: [Roles]) -> Bool {
  role = roles.first() else return true
  for actor in 0..given.size {
    held = given[actor]
    if (held & rivals[role]) != 0 { continue }
    given[actor] = held | only(role)
    if can_share_out(roles[1..], rivals, edit given) { return true }
    given[actor] = held

    // The actors after this one have no roles either, so they'd do no better.
    if held == 0 { break }
  }

  false
}

fn can_cover(roles: [Size], rivals: [Roles], actor_count: Size) -> Bool {
  var given: List<Roles> = List.filled(actor_count, 0)
  can_share_out(roles, rivals, edit given)
}

pub fn can_cast(play: Play, actor_count: Size) -> Bool {
  can_cover(remaining_roles(play), rivals_of(play), actor_count)
}

// For a play that can't be cast, returns roles that this many actors can't cover between them,
// though they could without any one of them.
pub fn tangle(play: Play, actor_count: Size) -> List<Size> {
  rivals = rivals_of(play)
  var roles = remaining_roles(play)
  for role in remaining_roles(play) {
    others = roles.filter(other => other != role)
    if not can_cover(others, rivals, actor_count) { roles = others }
  }

  roles
}

pub fn fewest_actors(play: Play) -> Size {
  roles = remaining_roles(play)
  rivals = rivals_of(play)
  var count: Size = 0
  while not can_cover(roles, rivals, count) { count += 1 }
  count
}

// Returns how well the actor would do with each set of these roles, or none for a set that one
// actor can't play. A set's bits are positions in `roles`.
fn merits(play: Play, roles: [Size], rivals: [Roles], actor: Actor) -> List<Int?> {
  var merit: List<Int?> = [0], in_play: List<Roles> = [0], sizes: List<Int> = [0]
  for role in roles {
    worth = play.minutes_on_stage(role) * actor.skill(play.roles[role].style)
    for set in 0..merit.size {
      fits = (in_play[set] & rivals[role]) == 0
      cost = doubling_cost * sizes[set]
      merit.push(if fits { merit[set].map(before => before + worth - cost) } else { none })
      in_play.push(in_play[set] | only(role))
      sizes.push(sizes[set] + 1)
    }
  }

  merit
}

// The best way for the actors so far to cover a set of roles, and the last actor's share of it.
data Cover { merit: Int, share: Roles }

fn add_actor(covers: [Cover?], merit_of: [Int?]) -> List<Cover?> {
  var next: List<Cover?> = List.filled(covers.size, none)
  for share, own_merit in merit_of {
    own = own_merit else continue
    for others, cover in covers {
      if (others & share) != 0 { continue }
      before = cover else continue
      merit = before.merit + own
      if next[others | share] is some(best) and best.merit >= merit { continue }
      next[others | share] = Cover { merit, share }
    }
  }

  next
}

// Returns the casting that best suits the actors' skills, or none if the play can't be cast.
pub fn cast(play: Play, actors: [Actor]) -> Production? {
  claim if result is some(made) { made.play == play and made.actors == actors }

  roles = remaining_roles(play)
  rivals = rivals_of(play)
  var nobody: List<Cover?> = List.filled(only(roles.size), none)
  nobody[0] = Cover { merit: 0, share: 0 }
  var covers: List<List<Cover?>> = [nobody]
  for at, actor in actors {
    covers.push(add_actor(covers[at], merits(play, roles, rivals, actor)))
  }

  var left = only(roles.size) - 1
  if covers[actors.size][left] is none { return none }

  var actor_of: List<Size?> = List.filled(play.roles.size, none)
  for actor in reverse 0..actors.size {
    cover = covers[actor + 1][left] else panic("a cover is built on one by the earlier actors")
    for at, role in roles {
      if has(cover.share, at) { actor_of[role] = actor }
    }

    left -= cover.share
  }

  Production.of(play, actors, actor_of) else panic("the search broke a rule of casting")
}
