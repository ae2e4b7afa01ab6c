// Why neither search ever overlooks a casting. Any casting would share the roles out so that no
// actor has two rivals, and a search only gives up when it has ruled out every such sharing.
part of casting

spec fn is_set(roles: Roles) -> Bool { 0 <= roles < 1 << max_roles }

spec fn holds(roles: Roles, role: Int) -> Bool {
  0 <= role < max_roles and (roles & (1 << role)) != 0
}

proof fn adding_a_role(roles: Roles, role: Int) {
  require is_set(roles), 0 <= role < max_roles
  claim is_set(roles | (1 << role))
  claim every other in 0..max_roles {
    holds(roles | (1 << role), other) == (holds(roles, other) or other == role)
  }
}

proof fn staying_apart(roles: Roles, role: Int, rivals: Roles) {
  require is_set(roles), is_set(rivals), 0 <= role < max_roles
  require (roles & rivals) == 0, not holds(rivals, role)
  claim ((roles | (1 << role)) & rivals) == 0
}

spec fn are_remaining(play: Play, roles: [Size]) -> Bool {
  roles.size <= play.roles.size and every role in roles {
    role < play.roles.size and any scene in 0..play.scenes.size { is_on_stage(play, role, scene) }
  }
}

// No two roles are called rivals unless they really clash.
spec fn are_rivals(play: Play, rivals: [Roles]) -> Bool {
  rivals.size == play.roles.size and every role, others in rivals {
    is_set(others) and every other in 0..rivals.size {
      if holds(others, other) {
        other != role and (clashes(play, role, other) or clashes(play, other, role))
      }
    }
  }
}

spec fn are_known(roles: [Size], rivals: [Roles]) -> Bool {
  roles.size <= max_roles
    and rivals.size <= max_roles
    and (every role in roles { role < rivals.size })
    and every others in rivals { is_set(others) }
}

// A casting as the search sees it: each of these roles has an actor, and rivals have different
// ones.
spec fn is_sharing(roles: [Size], rivals: [Roles], actor_count: Int, actor_of: [Size?]) -> Bool {
  actor_of.size == rivals.size
    and (every role in roles {
      role < rivals.size and actor_of[role] is some(actor) and actor < actor_count
    })
    and every role in roles {
      every other in roles {
        if holds(rivals[role], other) { actor_of[role] != actor_of[other] }
      }
    }
}

spec fn cannot_be_shared(roles: [Size], rivals: [Roles], actor_count: Int) -> Bool {
  every actor_of: List<Size?> { not is_sharing(roles, rivals, actor_count, actor_of) }
}

proof fn no_sharing_no_casting(play: Play, roles: [Size], rivals: [Roles], actor_count: Int) {
  require are_remaining(play, roles),
    are_rivals(play, rivals),
    cannot_be_shared(roles, rivals, actor_count)
  claim cannot_be_cast(play, actor_count)
}

// The backtracking search, `can_share_out`.

spec fn idle_actors_are_last(holdings: [Roles]) -> Bool {
  every actor, held in holdings {
    is_set(held) and every later in actor..holdings.size {
      if held == 0 { holdings[later] == 0 }
    }
  }
}

// The actors can take on these roles as well as the ones that they already hold.
spec fn completes(roles: [Size], rivals: [Roles], holdings: [Roles], actor_of: [Size?]) -> Bool {
  is_sharing(roles, rivals, holdings.size, actor_of) and every role in roles {
    actor_of[role] is some(actor) and (holdings[actor] & rivals[role]) == 0
  }
}

// There's no way on in which the first role goes to one of the first `tried` actors.
spec fn is_dead_end(roles: [Size], rivals: [Roles], holdings: [Roles], tried: Int) -> Bool {
  roles.size > 0 and every actor_of: List<Size?> {
    if completes(roles, rivals, holdings, actor_of) {
      actor_of[roles[0]] is some(actor) and actor >= tried
    }
  }
}

proof fn one_actor_ruled_out(
  roles: [Size],
  rivals: [Roles],
  holdings: [Roles],
  actor: Size,
  next: [Roles],
) {
  require are_known(roles, rivals), idle_actors_are_last(holdings), actor < holdings.size
  require is_dead_end(roles, rivals, holdings, actor)
  require next == holdings.with_item_at(actor, holdings[actor] | (1 << roles[0]))
  require is_dead_end(roles[1..], rivals, next, next.size)
  claim is_dead_end(roles, rivals, holdings, actor + 1)

  prove every actor_of: List<Size?> {
    if completes(roles, rivals, holdings, actor_of) and actor_of[roles[0]] == actor {
      completes(roles[1..], rivals, next, actor_of)
    }
  } by {
    prove every role in roles {
      if actor_of[role] == actor { (next[actor] & rivals[role]) == 0 }
    } by {
      staying_apart(holdings[actor], roles[0], rivals[role])
    }
  }
}

spec fn swapped(actor_of: [Size?], first: Size, second: Size) -> List<Size?> {
  actor_of.map(actor => if actor == first {
    some(second)
  } else if actor == second {
    some(first)
  } else {
    actor
  })
}

// If a later idle actor could take the role, the two could swap all of their parts.
proof fn idle_actors_are_alike(roles: [Size], rivals: [Roles], holdings: [Roles], actor: Size) {
  require idle_actors_are_last(holdings), actor < holdings.size, holdings[actor] == 0
  require is_dead_end(roles, rivals, holdings, actor + 1)
  claim is_dead_end(roles, rivals, holdings, holdings.size)

  prove every actor_of: List<Size?> { not completes(roles, rivals, holdings, actor_of) } by {
    if completes(roles, rivals, holdings, actor_of) and actor_of[roles[0]] is some(later) {
      prove completes(roles, rivals, holdings, swapped(actor_of, actor, later))
    }
  }
}

// The search for the best casting, `cast`.

// The same roles as the share has, but by their positions in the play.
spec fn members_of(roles: [Size], share: Share) -> Roles {
  claim is_set(result)

  role = roles.last() else return 0
  earlier = roles[..roles.size - 1]
  if share < 1 << earlier.size or role >= max_roles { return members_of(earlier, share) }
  members_of(earlier, share - (1 << earlier.size)) | (1 << role)
}

// One actor could play all the roles in the share.
spec fn can_double(roles: [Size], rivals: [Roles], share: Share) -> Bool {
  role = roles.last() else return true
  earlier = roles[..roles.size - 1]
  if share < 1 << earlier.size { return can_double(earlier, rivals, share) }
  rest = share - (1 << earlier.size)
  can_double(earlier, rivals, rest)
    and role < rivals.size
    and (members_of(earlier, rest) & rivals[role]) == 0
}

// Each workload has the roles of the share at its position, and a merit if one actor can play them.
spec fn describes_shares(roles: [Size], rivals: [Roles], workloads: [Workload]) -> Bool {
  every share, workload in workloads {
    workload.roles == members_of(roles, share)
      and (workload.merit is not none) == can_double(roles, rivals, share)
  }
}

spec fn rates_what_fits(roles: [Size], rivals: [Roles], merit_of: [Int?]) -> Bool {
  merit_of.size == 1 << roles.size
    and every share, rating in merit_of { (rating is not none) == can_double(roles, rivals, share) }
}

// `next` covers every share that the earlier actors and this one can split between them.
spec fn extends(covers: [Cover?], merit_of: [Int?], next: [Cover?]) -> Bool {
  next.size == covers.size and every share, rating in merit_of {
    every others, cover in covers {
      if rating is not none and cover is not none and (others & share) == 0 {
        0 <= (others | share) < next.size and next[others | share] is not none
      }
    }
  }
}

// The share of the roles that the actors in `from..to` have between them in a casting.
spec fn share_of(roles: [Size], actor_of: [Size?], from: Int, to: Int) -> Share {
  claim 0 <= result < 1 << roles.size

  role = roles.last() else return 0
  earlier = roles[..roles.size - 1]
  is_theirs = role < actor_of.size and actor_of[role] is some(actor) and from <= actor < to
  share_of(earlier, actor_of, from, to) + if is_theirs { 1 << earlier.size } else { 0 }
}

proof fn everybody_has_everything(roles: [Size], actor_of: [Size?], actor_count: Int) {
  require every role in roles {
    role < actor_of.size and actor_of[role] is some(actor) and actor < actor_count
  }

  claim share_of(roles, actor_of, 0, actor_count) == (1 << roles.size) - 1
}

proof fn top_bit(a: Share, b: Share, size: Int) {
  require 0 <= size < max_roles, 0 <= a < 1 << size, 0 <= b < 1 << size, (a & b) == 0
  claim ((a + (1 << size)) & b) == 0 and ((a + (1 << size)) | b) == (a | b) + (1 << size)
  claim (a & (b + (1 << size))) == 0 and (a | (b + (1 << size))) == (a | b) + (1 << size)
}

proof fn shares_add_up(roles: [Size], actor_of: [Size?], actor: Int) {
  require roles.size <= max_roles, actor >= 0

  spec others = share_of(roles, actor_of, 0, actor)
  spec share = share_of(roles, actor_of, actor, actor + 1)
  claim (others & share) == 0 and (others | share) == share_of(roles, actor_of, 0, actor + 1)

  if roles.size > 0 {
    earlier = roles[..roles.size - 1]
    shares_add_up(earlier, actor_of, actor)
    top_bit(
      share_of(earlier, actor_of, 0, actor),
      share_of(earlier, actor_of, actor, actor + 1),
      earlier.size,
    )
  }
}

proof fn a_share_can_be_doubled(
  roles: [Size],
  rivals: [Roles],
  actor_count: Int,
  actor_of: [Size?],
  actor: Size,
  done: Int,
) {
  require are_known(roles, rivals),
    is_sharing(roles, rivals, actor_count, actor_of),
    0 <= done <= roles.size
  decreases done

  spec share = share_of(roles[..done], actor_of, actor, actor + 1)
  claim can_double(roles[..done], rivals, share)
  claim every role in roles {
    if actor_of[role] == actor { (members_of(roles[..done], share) & rivals[role]) == 0 }
  }

  if done > 0 {
    a_share_can_be_doubled(roles, rivals, actor_count, actor_of, actor, done - 1)
    earlier = roles[..done - 1]
    before = members_of(earlier, share_of(earlier, actor_of, actor, actor + 1))
    last = roles[done - 1]
    if actor_of[last] == actor {
      prove every role in roles {
        if actor_of[role] == actor { ((before | (1 << last)) & rivals[role]) == 0 }
      } by {
        staying_apart(before, last, rivals[role])
      }
    }
  }
}

// Whatever share the first `done` actors have in any casting, the search has a way to cover it.
spec fn misses_nothing(
  roles: [Size],
  rivals: [Roles],
  actor_count: Int,
  done: Int,
  covers: [Cover?],
) -> Bool {
  covers.size == 1 << roles.size and every actor_of: List<Size?> {
    if is_sharing(roles, rivals, actor_count, actor_of) {
      covers[share_of(roles, actor_of, 0, done)] is not none
    }
  }
}

proof fn one_more_actor(
  roles: [Size],
  rivals: [Roles],
  actor_count: Int,
  actor: Size,
  covers: [Cover?],
  merit_of: [Int?],
  next: [Cover?],
) {
  require are_known(roles, rivals), misses_nothing(roles, rivals, actor_count, actor, covers)
  require rates_what_fits(roles, rivals, merit_of), extends(covers, merit_of, next)
  claim misses_nothing(roles, rivals, actor_count, actor + 1, next)

  prove every actor_of: List<Size?> {
    if is_sharing(roles, rivals, actor_count, actor_of) {
      next[share_of(roles, actor_of, 0, actor + 1)] is not none
    }
  } by {
    shares_add_up(roles, actor_of, actor)
    a_share_can_be_doubled(roles, rivals, actor_count, actor_of, actor, roles.size)
  }
}

proof fn no_cover_no_sharing(roles: [Size], rivals: [Roles], actor_count: Int, covers: [Cover?]) {
  require misses_nothing(roles, rivals, actor_count, actor_count, covers),
    covers[(1 << roles.size) - 1] is none
  claim cannot_be_shared(roles, rivals, actor_count)

  prove every actor_of: List<Size?> {
    if is_sharing(roles, rivals, actor_count, actor_of) {
      share_of(roles, actor_of, 0, actor_count) == (1 << roles.size) - 1
    }
  } by {
    everybody_has_everything(roles, actor_of, actor_count)
  }
}
