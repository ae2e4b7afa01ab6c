// The roles that the player has given out in one play, and who stands in when they don't all fit.
import ./production { Actor, Production }

// Actors are known by name, since their places on the bus change. A name that's no longer on the
// bus matches nobody, which leaves the role open.
pub type Gifts { name_by_role: Map<Size, Text> }

pub fn Gifts.new() -> Gifts { Gifts { name_by_role: Map() } }

pub fn Gifts.is_empty(self) -> Bool { @name_by_role.is_empty() }

// The name of whoever was last given this role, even if they've since left.
pub spec fn Gifts.recipient(self, role: Size) -> Text? { @name_by_role.get(role) }

pub fn Gifts.give(edit self, role: Size, actor_name: Str) { @name_by_role[role] = actor_name }

pub fn Gifts.is_given_to(self, role: Size, actor: Actor) -> Bool {
  @name_by_role.get(role) == actor.name
}

// These are names. `actor` plays `role`, though it was given to `instead_of`, who is on the bus.
pub data StandIn { actor: Text, role: Text, instead_of: Text }

pub fn Gifts.stand_ins(self, production: Production) -> List<StandIn> {
  var found = List<StandIn>()
  for at, role in production.play.roles {
    actor = production.actors[production.actor_of[at] else continue]
    wanted = production.actors.first_where(other => @is_given_to(at, other)) else continue
    if not @is_given_to(at, actor) {
      found.push(StandIn { actor: actor.name, role: role.name, instead_of: wanted.name })
    }
  }

  found
}
