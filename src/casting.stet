// The search for a casting. It only proposes one, and the production module has the last word.
part proofs/casting

import ./gifts { Gifts }
import ./play { Play }
import ./production {
  Actor, Production, cannot_be_cast, clashes, find_clash, is_casting, is_on_stage, max_skill,
}

// A set of roles, with a bit for each position in the play.
type Roles = Int

// What a pair of roles for one actor costs a casting, in minutes on stage times skill. Without it
// the best actor would be given every role that fits, while the others sat on the bus.
const doubling_cost = 25

// What a casting gains for each role that goes to the actor it was given to. It's more than skill
// and doubling can put between two castings, so a gift only gives way to the rules or to other
// gifts.
fn gift_bonus(play: Play, roles: [Size]) -> Int {
  most_skill = max_skill * roles.sum(role => play.minutes_on_stage(role))
  most_skill + doubling_cost * roles.size * roles.size
}

fn only(role: Int) -> Roles { 1 << role }

fn has(roles: Roles, role: Int) -> Bool { (roles & only(role)) != 0 }

fn remaining_roles(play: Play) -> List<Size> {
  claim are_remaining(play, result)

  List
    .filled_by(play.roles.size, role => Size(role))
    .filter(role => play.minutes_on_stage(role) > 0)
}

// Returns, for each role, the others that can't be played by the same actor.
fn rivals_of(play: Play) -> List<Roles> {
  claim are_rivals(play, result)

  var rivals: List<Roles> = List.filled(play.roles.size, 0)
  roles = remaining_roles(play)
  for from in roles {
    invariant are_rivals(play, rivals)

    for to in roles {
      if from != to and find_clash(play, from, to) is not none {
        proof adding_a_role(rivals[from], to)
        proof adding_a_role(rivals[to], from)
        rivals[from] |= only(to)
        rivals[to] |= only(from)
      }
    }
  }

  rivals
}

// `given` has the roles that each actor holds so far.
fn can_share_out(roles: [Size], rivals: [Roles], edit given: [Roles]) -> Bool {
  proved require are_known(roles, rivals) and idle_actors_are_last(given)
  claim if not result {
    given == old given and is_dead_end(roles, rivals, old given, (old given).size)
  }

  role = roles.first() else return true
  for actor in 0..given.size {
    invariant given == old given and every earlier in 0..actor { given[earlier] != 0 }

    // Giving the role to any of the earlier actors has been ruled out.
    invariant is_dead_end(roles, rivals, old given, actor)

    held = given[actor]
    if (held & rivals[role]) != 0 { continue }
    proof adding_a_role(held, role)
    given[actor] = held | only(role)
    if can_share_out(roles[1..], rivals, edit given) { return true }
    proof one_actor_ruled_out(roles, rivals, old given, actor, given)
    given[actor] = held

    // The actors after this one have no roles either, so they'd do no better.
    if held == 0 {
      proof idle_actors_are_alike(roles, rivals, given, actor)
      break
    }
  }

  false
}

fn can_cover(roles: [Size], rivals: [Roles], actor_count: Size) -> Bool {
  proved require are_known(roles, rivals)
  claim if not result { cannot_be_shared(roles, rivals, actor_count) }

  var given: List<Roles> = List.filled(actor_count, 0)
  can_share_out(roles, rivals, edit given)
}

pub fn can_cast(play: Play, actor_count: Size) -> Bool {
  claim if not result { cannot_be_cast(play, actor_count) }

  can_cover(remaining_roles(play), rivals_of(play), actor_count)
}

// For a play that can't be cast, returns roles that this many actors can't cover between them,
// though they could without any one of them.
pub fn tangle(play: Play, actor_count: Size) -> List<Size> {
  rivals = rivals_of(play)
  var roles = remaining_roles(play)
  for role in remaining_roles(play) {
    others = roles.filter(other => other != role)
    if not can_cover(others, rivals, actor_count) { roles = others }
  }

  roles
}

pub fn fewest_actors(play: Play) -> Size {
  claim every fewer in 0..result { cannot_be_cast(play, fewer) }

  roles = remaining_roles(play)
  rivals = rivals_of(play)
  var count: Size = 0
  while not can_cover(roles, rivals, count) {
    proof no_sharing_no_casting(play, roles, rivals, count)
    count += 1
  }

  count
}

// Returns how well the actor would do with each set of these roles, or none for a set that one
// actor can't play. A set's bits are positions in `roles`.
fn merits(play: Play, roles: [Size], rivals: [Roles], actor: Actor, gifts: Gifts) -> List<Int?> {
  proved require are_known(roles, rivals)
  claim rates_what_fits(roles, rivals, result)

  var merit: List<Int?> = [0], in_play: List<Roles> = [0], sizes: List<Int> = [0]
  for at, role in roles {
    invariant merit.size == 1 << at and in_play.size == merit.size
    invariant every set, rating in merit {
      (rating is not none) == can_double(roles[..at], rivals, set)
    }

    invariant every set, members in in_play { members == members_of(roles[..at], set) }

    bonus = if gifts.is_given_to(role, actor) { gift_bonus(play, roles) } else { 0 }
    worth = bonus + play.minutes_on_stage(role) * actor.skill(play.roles[role].style)
    for set in 0..merit.size {
      invariant merit.size == (1 << at) + set and in_play.size == merit.size
      invariant every done, rating in merit {
        (rating is not none) == can_double(roles[..at + 1], rivals, done)
      }

      fits = (in_play[set] & rivals[role]) == 0
      cost = doubling_cost * sizes[set]
      merit.push(if fits { merit[set].map(before => before + worth - cost) } else { none })
      in_play.push(in_play[set] | only(role))
      sizes.push(sizes[set] + 1)
    }
  }

  merit
}

// The best way for the actors so far to cover a set of roles, and the last actor's share of it.
data Cover { merit: Int, share: Roles }

fn add_actor(covers: [Cover?], merit_of: [Int?]) -> List<Cover?> {
  claim extends(covers, merit_of, result)

  var next: List<Cover?> = List.filled(covers.size, none)
  for share, own_merit in merit_of {
    own = own_merit else continue
    for others, cover in covers {
      if (others & share) != 0 { continue }
      before = cover else continue
      merit = before.merit + own
      if next[others | share] is some(best) and best.merit >= merit { continue }
      next[others | share] = Cover { merit, share }
    }
  }

  next
}

// Of the castings that keep the most gifts, returns the one that best suits the actors' skills, or
// none if the play can't be cast at all.
pub fn cast(play: Play, actors: [Actor], gifts: Gifts = Gifts()) -> Production? {
  claim if result is some(made) { made.play == play and made.actors == actors }
  claim if result is none { cannot_be_cast(play, actors.size) }

  // Nobody is credited with a role that's never on stage.
  claim if result is some(made) {
    every role, actor in made.actor_of {
      if actor is not none {
        any scene in 0..play.scenes.size { is_on_stage(play, role, scene) }
      }
    }
  }

  roles = remaining_roles(play)
  rivals = rivals_of(play)
  var nobody: List<Cover?> = List.filled(only(roles.size), none)
  nobody[0] = Cover { merit: 0, share: 0 }
  var covers: List<List<Cover?>> = [nobody]
  for at, actor in actors {
    invariant covers.size == at + 1 and misses_nothing(roles, rivals, actors.size, at, covers[at])

    merit_of = merits(play, roles, rivals, actor, gifts)
    covers.push(add_actor(covers[at], merit_of))
    proof one_more_actor(roles, rivals, actors.size, at, covers[at], merit_of, covers[at + 1])
  }

  var left = only(roles.size) - 1
  if covers[actors.size][left] is none {
    proof no_cover_no_sharing(roles, rivals, actors.size, covers[actors.size])
    proof no_sharing_no_casting(play, roles, rivals, actors.size)
    return none
  }

  var actor_of: List<Size?> = List.filled(play.roles.size, none)
  for actor in reverse 0..actors.size {
    cover = covers[actor + 1][left] else panic("a cover is built on one by the earlier actors")
    for at, role in roles {
      if has(cover.share, at) { actor_of[role] = actor }
    }

    left -= cover.share
  }

  Production.of(play, actors, actor_of) else panic("the search broke a rule of casting")
}
