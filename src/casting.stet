// The search for a casting. It only proposes one, and the production module has the last word.
part proofs/casting

import ./gifts { Gifts }
import ./play { Play, max_roles }
import ./production {
  Actor, Production, cannot_be_cast, clashes, find_clash, is_casting, is_on_stage, max_skill,
}

// A set of roles, with a bit for each position in the play.
type Roles = Int

// A set of the roles that need an actor, with a bit for each position in `remaining_roles`. The
// search for the best casting has a table of these, so roles that were cut don't add to its size.
type Share = Int

// What a pair of roles for one actor costs a casting, in minutes on stage times skill. Without it
// the best actor would be given every role that fits, while the others sat on the bus.
const doubling_cost = 25

// What a casting gains for each role that goes to the actor it was given to. It's more than skill
// and doubling can put between two castings, so a gift only gives way to the rules or to other
// gifts.
fn gift_bonus(play: Play, roles: [Size]) -> Int {
  most_skill = max_skill * roles.sum(role => play.minutes_on_stage(role))
  most_skill + doubling_cost * roles.size * roles.size
}

fn only(role: Int) -> Roles { 1 << role }

fn includes(share: Share, position: Int) -> Bool { (share & (1 << position)) != 0 }

fn remaining_roles(play: Play) -> List<Size> {
  claim are_remaining(play, result)

  List
    .filled_by(play.roles.size, role => Size(role))
    .filter(role => play.minutes_on_stage(role) > 0)
}

// Returns, for each role, the others that can't be played by the same actor.
fn rivals_of(play: Play) -> List<Roles> {
  claim are_rivals(play, result)

  var rivals: List<Roles> = List.filled(play.roles.size, 0)
  roles = remaining_roles(play)
  for from in roles {
    invariant are_rivals(play, rivals)

    for to in roles {
      if from != to and find_clash(play, from, to) is not none {
        proof adding_a_role(rivals[from], to)
        proof adding_a_role(rivals[to], from)
        rivals[from] |= only(to)
        rivals[to] |= only(from)
      }
    }
  }

  rivals
}

// `holdings` has the roles that each actor holds so far.
fn can_share_out(roles: [Size], rivals: [Roles], edit holdings: [Roles]) -> Bool {
  proved require are_known(roles, rivals) and idle_actors_are_last(holdings)
  claim if not result {
    holdings == old holdings and is_dead_end(roles, rivals, old holdings, (old holdings).size)
  }

  role = roles.first() else return true
  for actor in 0..holdings.size {
    invariant holdings == old holdings and every earlier in 0..actor { holdings[earlier] != 0 }

    // None of the earlier actors can take the role.
    invariant is_dead_end(roles, rivals, old holdings, actor)

    held = holdings[actor]
    if (held & rivals[role]) != 0 { continue }
    proof adding_a_role(held, role)
    holdings[actor] = held | only(role)
    if can_share_out(roles[1..], rivals, edit holdings) { return true }
    proof one_actor_ruled_out(roles, rivals, old holdings, actor, holdings)
    holdings[actor] = held

    // The actors after this one have no roles either, so they'd do no better.
    if held == 0 {
      proof idle_actors_are_alike(roles, rivals, holdings, actor)
      break
    }
  }

  false
}

fn can_cover(roles: [Size], rivals: [Roles], actor_count: Size) -> Bool {
  proved require are_known(roles, rivals)
  claim if not result { cannot_be_shared(roles, rivals, actor_count) }

  var holdings: List<Roles> = List.filled(actor_count, 0)
  can_share_out(roles, rivals, edit holdings)
}

pub fn can_cast(play: Play, actor_count: Size) -> Bool {
  claim if not result { cannot_be_cast(play, actor_count) }

  can_cover(remaining_roles(play), rivals_of(play), actor_count)
}

// For a play that can't be cast, returns roles that this many actors can't cover between them,
// though they could without any one of them.
pub fn tangle(play: Play, actor_count: Size) -> List<Size> {
  rivals = rivals_of(play)
  var roles = remaining_roles(play)
  for role in remaining_roles(play) {
    others = roles.filter(other => other != role)
    if not can_cover(others, rivals, actor_count) { roles = others }
  }

  roles
}

pub fn fewest_actors(play: Play) -> Size {
  claim every fewer in 0..result { cannot_be_cast(play, fewer) }

  roles = remaining_roles(play)
  rivals = rivals_of(play)
  var count: Size = 0
  while not can_cover(roles, rivals, count) {
    proof no_sharing_no_casting(play, roles, rivals, count)
    count += 1
  }

  count
}

// What a Share of the roles would mean for one actor. `merit` is how well they'd do with it, or
// none if one actor can't play it.
data Workload { roles: Roles, role_count: Int, merit: Int? }

// Returns the actor's merit with each Share of these roles.
fn merits(play: Play, roles: [Size], rivals: [Roles], actor: Actor, gifts: Gifts) -> List<Int?> {
  proved require are_known(roles, rivals)
  claim rates_what_fits(roles, rivals, result)

  var workloads: List<Workload> = [Workload { roles: 0, role_count: 0, merit: 0 }]
  for at, role in roles {
    invariant workloads.size == 1 << at and describes_shares(roles[..at], rivals, workloads)

    bonus = if gifts.is_given_to(role, actor) { gift_bonus(play, roles) } else { 0 }
    worth = bonus + play.minutes_on_stage(role) * actor.skill(play.roles[role].style)

    // The shares that have this role follow those that don't, in the same order.
    for share in 0..workloads.size {
      invariant describes_shares(roles[..at + 1], rivals, workloads)

      without = workloads[share]
      fits = (without.roles & rivals[role]) == 0
      cost = doubling_cost * without.role_count
      workloads.push(Workload {
        roles: without.roles | only(role),
        role_count: without.role_count + 1,
        merit: if fits { without.merit.map(before => before + worth - cost) } else { none },
      })
    }
  }

  workloads.map(workload => workload.merit)
}

// The best way for the actors so far to cover some of the roles, and the last actor's share of
// them. A list of covers has one for each Share, or none where there's no way.
data Cover { merit: Int, share: Share }

fn add_actor(covers: [Cover?], merit_of: [Int?]) -> List<Cover?> {
  claim extends(covers, merit_of, result)

  var next: List<Cover?> = List.filled(covers.size, none)
  for share, own_merit in merit_of {
    own = own_merit else continue
    for others, cover in covers {
      if (others & share) != 0 { continue }
      before = cover else continue
      merit = before.merit + own
      if next[others | share] is some(best) and best.merit >= merit { continue }
      next[others | share] = Cover { merit, share }
    }
  }

  next
}

// Of the castings that keep the most gifts, returns the one that best suits the actors' skills, or
// none if the play can't be cast at all.
pub fn cast(play: Play, actors: [Actor], gifts: Gifts = Gifts()) -> Production? {
  claim if result is some(made) { made.play == play and made.actors == actors }
  claim if result is none { cannot_be_cast(play, actors.size) }

  // Nobody is credited with a role that's never on stage.
  claim if result is some(made) {
    every role, actor in made.actor_of {
      if actor is not none {
        any scene in 0..play.scenes.size { is_on_stage(play, role, scene) }
      }
    }
  }

  roles = remaining_roles(play)
  rivals = rivals_of(play)
  share_count = 1 << roles.size
  var nobody: List<Cover?> = List.filled(share_count, none)
  nobody[0] = Cover { merit: 0, share: 0 }
  var covers: List<List<Cover?>> = [nobody]
  for at, actor in actors {
    invariant covers.size == at + 1 and misses_nothing(roles, rivals, actors.size, at, covers[at])

    merit_of = merits(play, roles, rivals, actor, gifts)
    covers.push(add_actor(covers[at], merit_of))
    proof one_more_actor(roles, rivals, actors.size, at, covers[at], merit_of, covers[at + 1])
  }

  var left: Share = share_count - 1  // At first, this is all of the roles.
  if covers[actors.size][left] is none {
    proof no_cover_no_sharing(roles, rivals, actors.size, covers[actors.size])
    proof no_sharing_no_casting(play, roles, rivals, actors.size)
    return none
  }

  var actor_of: List<Size?> = List.filled(play.roles.size, none)
  for actor in reverse 0..actors.size {
    cover = covers[actor + 1][left] else panic("a cover is built on one by the earlier actors")
    for at, role in roles {
      if includes(cover.share, at) { actor_of[role] = actor }
    }

    left -= cover.share
  }

  Production.of(play, actors, actor_of) else panic("the search broke a rule of casting")
}
