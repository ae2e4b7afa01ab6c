// The state of a tour, and the moves that the player can make.
import ./casting
import ./gifts { Gifts, StandIn }
import ./play { Flaw, Play, Staging, is_fit_to_show, is_revision }
import ./production { Actor, Production, cannot_be_cast }
import ./review { Review, Takings }
import ./season { Member, Season, Town }

const starting_cash = 120
const starting_scripts = 3
const nights_with_a_new_script: List<Int> = [2, 4, 6, 8]

// After these nights somebody gives notice, and leaves after the next. The last two never do.
const nights_with_a_notice: List<Int> = [1, 2, 4, 5, 7, 8]
const diehards = 2

// Percentages of a hall's seats.
const base_interest = 50
const taste_interest = 20
const interest_lost_per_showing = 15
const least_interest = 10

// A three-star review leaves fame as it was.
const fame_per_star = 4
pub const score_per_fame = 20

pub type Ending = finished | stranded | disbanded
pub type Phase = on_the_road | in_town(Town) | over(Ending)

pub type Refusal =
  | tour_is_over
  | not_in_town
  | already_in_town
  | no_such_road
  | no_such_play
  | no_such_scene
  | no_such_role
  | flawed(Flaw)
  | nobody_to_hire
  | no_such_actor
  | last_actor
  | cannot_cast(script_at: Size)
  | cannot_afford(price: Size)

pub data Script { play: Play, showings: Size = 0, gifts: Gifts = Gifts() }

pub data Show {
  production: Production,
  stand_ins: List<StandIn>,
  audience: Size,
  review: Review,
  takings: Takings,
}

// What happens once the evening is over.
pub type News = unpaid(name: Text) | gave_notice(name: Text) | left(name: Text) | new_script(Size)

// `show` is none if the theater stayed dark.
pub data Night { town: Town, show: Show?, wages: Size, news: List<News> }

pub type Tour {
  season: Season,
  pub readonly company: List<Member>,
  pub readonly trunk: List<Script>,
  pub readonly cash: Int = starting_cash,
  pub readonly fame: Int = 0,
  pub readonly phase: Phase = :on_the_road,
  pub readonly diary: List<Night> = [],
}
  claim @cash >= 0
  claim every script in @trunk { is_fit_to_show(script.play) }
  claim every play in @season.plays { is_fit_to_show(play) }

// Each play is still in its place, and staged as it was. New ones may have arrived.
pub spec fn keeps_the_staging(before: [Script], after: [Script]) -> Bool {
  before.size <= after.size and every at, script in before { after[at].play == script.play }
}

// Each play's roles are given just as they were.
pub spec fn keeps_the_gifts(before: [Script], after: [Script]) -> Bool {
  before.size <= after.size
    and every at, script in before { identical(after[at].gifts, script.gifts) }
}

// Nothing in the trunk has changed, except perhaps who has been given this script's roles.
pub spec fn only_recasts(before: [Script], after: [Script], script_at: Int) -> Bool {
  0 <= script_at < before.size and after.size == before.size and every at, other in before {
    after[at].play == other.play
      and after[at].showings == other.showings
      and (at == script_at or identical(after[at].gifts, other.gifts))
  }
}

// Just these scenes of this script are now staged this way.
pub spec fn revises(
  before: [Script],
  after: [Script],
  script_at: Int,
  scenes: [Int],
  staging: Staging,
) -> Bool {
  0 <= script_at < before.size
    and after.size == before.size
    and is_revision(before[script_at].play, after[script_at].play, scenes, staging)
    and every at, other in before {
      after[at].showings == other.showings and (at == script_at or after[at].play == other.play)
    }
}

pub fn Tour.new(take season: Season) -> Tour {
  require season.plays.all(play => play.flaw() is none)

  trunk = season.plays.first_items(starting_scripts).map(play => Script { play })
  Tour { company: season.company, trunk, season }
}

pub fn Tour.actors(self) -> List<Actor> { @company.map(member => member.actor) }

pub fn Tour.wage_bill(self) -> Int { @company.sum(member => Int(member.wage)) }

pub fn Tour.score(self) -> Int { @cash + score_per_fame * @fame }

// Returns the towns to choose from for the coming night.
pub fn Tour.roads(self) -> [Town] {
  if @phase is :on_the_road { @season.roads[@diary.size] } else { [] }
}

pub fn Tour.script(self, at: Int) -> read Script { @trunk.get(at) else fail Refusal.no_such_play }

// The one casting that `cast` shows and `perform` uses, or none if the play can't be cast.
pub fn Tour.casting_of(self, script: Script) -> Production? {
  casting.cast(script.play, @actors(), script.gifts)
}

// Returns who would stand in if the play were performed now, which is nobody if it can't be cast.
pub fn Tour.stand_ins_for(self, script: Script) -> List<StandIn> {
  if script.gifts.is_empty() { return [] }  // This saves searching for a casting.
  script.gifts.stand_ins(@casting_of(script) else return [])
}

// The rule in NOTES.md. It has its own numbers, so that a slip in the code's is noticed.
spec fn crowd_due(fame: Int, town: Town, script: Script) -> Int {
  liking = if script.play.genre == town.taste { 20 } else { 0 }
  town.seats * min(max(50 + fame + liking - 15 * script.showings, 10), 100) / 100
}

// Word gets around, so a play draws fewer people each time that it's staged.
pub fn Tour.audience(self, town: Town, script: Script) -> Size {
  claim result == crowd_due(@fame, town, script)

  var interest = base_interest + @fame - interest_lost_per_showing * script.showings
  if script.play.genre == town.taste { interest += taste_interest }
  town.seats * interest.clamp(least_interest, 100) / 100
}

fn Tour.town(self) -> Town {
  match @phase {
    :in_town(town) => town
    :on_the_road => fail Refusal.not_in_town
    :over(_) => fail Refusal.tour_is_over
  }
}

fn Tour.refuse_if_over(self) {
  if @phase is :over(_) { fail Refusal.tour_is_over }
}

fn Tour.find_member(self, name: Str) -> Size {
  found = @company.find_where(member => member.actor.name.equals_no_case_ascii(name))
  found else fail Refusal.no_such_actor
}

pub fn Tour.go(edit self, road: Int) {
  claim if fails { identical(self, old self) }
  claim if succeeds { @phase is :in_town(town) and @cash == old @cash - town.fuel }

  // The bus arrives in the town that was chosen, just as it was offered.
  claim if succeeds {
    @phase is :in_town(town) and (old self).roads().get(road) == town
  }

  @refuse_if_over()
  if @phase is :in_town(_) { fail Refusal.already_in_town }
  town = copy (@roads().get(road) else fail Refusal.no_such_road)
  if town.fuel > @cash { fail Refusal.cannot_afford(town.fuel) }
  @cash -= town.fuel
  @phase = :in_town(town)
}

pub fn Tour.hire(edit self) -> Member {
  claim if fails { identical(self, old self) }
  claim if succeeds { @company == old @company + [result] }
  claim if succeeds {
    (old @phase) is :in_town(here)
      and here.recruit is some(hired)
      and @cash == old @cash - hired.fee
  }

  // It's the actor who was on offer who joins, and the town is otherwise as it was.
  claim if succeeds and (old @phase) is :in_town(here) {
    here.recruit?.member == result and @phase == :in_town(Town { ..here, recruit: none })
  }

  town = @town()
  recruit = town.recruit else fail Refusal.nobody_to_hire
  if recruit.fee > @cash { fail Refusal.cannot_afford(recruit.fee) }
  @cash -= recruit.fee
  @company.push(recruit.member)
  @phase = :in_town(Town { ..town, recruit: none })
  recruit.member
}

pub fn Tour.dismiss(edit self, name: Str) -> Member {
  claim if fails { identical(self, old self) }

  // Firing is free, and never empties the bus.
  claim identical(self, Tour { ..old self, company: @company })
  claim if succeeds { @company.size == (old @company).size - 1 >= 1 }

  @refuse_if_over()
  at = @find_member(name)
  if @company.size == 1 { fail Refusal.last_actor }
  @company.remove(at)
}

// Changes all of these scenes, or else none of them.
pub fn Tour.set_staging(edit self, script_at: Int, scenes: [Int], staging: Staging) {
  claim if fails { identical(self, old self) }
  claim if succeeds { revises(old @trunk, @trunk, script_at, scenes, staging) }
  claim keeps_the_gifts(old @trunk, @trunk)

  // While the tour lasts, real scenes are only refused if the play would no longer be fit to show.
  claim if fails and @phase is not :over(_) and 0 <= script_at < @trunk.size {
    spec before = @trunk[script_at].play
    scenes.any(scene => not 0 <= scene < before.scenes.size) or every after: Play {
      if is_revision(before, after, scenes, staging) { not is_fit_to_show(after) }
    }
  }

  // It's free.
  claim identical(self, Tour { ..old self, trunk: @trunk })

  @refuse_if_over()
  var play = copy @script(script_at).play
  for scene in scenes {
    if not 0 <= scene < play.scenes.size { fail Refusal.no_such_scene }
    play.set_staging(scene, staging)
  }

  if play.flaw() is some(flaw) { fail Refusal.flawed(flaw) }
  @trunk[script_at].play = play
}

// The names of an actor and a role, as the game spells them.
pub data Gift { actor: Text, role: Text }

pub fn Tour.give(edit self, script_at: Int, actor_name: Str, role_name: Str) -> Gift {
  claim if fails { identical(self, old self) }
  claim if succeeds { only_recasts(old @trunk, @trunk, script_at) }

  // It's free.
  claim identical(self, Tour { ..old self, trunk: @trunk })

  // While the tour lasts, any of a play's roles can be given to anyone on the bus.
  claim succeeds
    == (@phase is not :over(_)
      and 0 <= script_at < @trunk.size
      and @company.any(member => member.actor.name.equals_no_case_ascii(actor_name))
      and @trunk[script_at].play.roles.any(role => role.name.equals_no_case_ascii(role_name)))

  // The role that was named now belongs to the actor who was named, and no other role has moved.
  claim if succeeds {
    result.actor.equals_no_case_ascii(actor_name)
      and result.role.equals_no_case_ascii(role_name)
      and @company.any(member => member.actor.name == result.actor)
      and any at, role in @trunk[script_at].play.roles {
        role.name == result.role
          and @trunk[script_at].gifts.recipient(at) == result.actor
          and every other: Size {
            other == at
              or @trunk[script_at].gifts.recipient(other)
                == (old @trunk)[script_at].gifts.recipient(other)
          }
      }
  }

  @refuse_if_over()
  roles = @script(script_at).play.roles
  actor = @company[@find_member(actor_name)].actor
  found = roles.find_where(role => role.name.equals_no_case_ascii(role_name))
  at = found else fail Refusal.no_such_role
  @trunk[script_at].gifts.give(at, actor.name)
  Gift { actor: actor.name, role: roles[at].name }
}

pub fn Tour.take_back_roles(edit self, script_at: Int) {
  claim if fails { identical(self, old self) }
  claim succeeds == (@phase is not :over(_) and 0 <= script_at < @trunk.size)
  claim if succeeds {
    only_recasts(old @trunk, @trunk, script_at) and @trunk[script_at].gifts.is_empty()
  }

  claim identical(self, Tour { ..old self, trunk: @trunk })

  @refuse_if_over()
  if not 0 <= script_at < @trunk.size { fail Refusal.no_such_play }
  @trunk[script_at].gifts = Gifts()
}

pub fn Tour.perform(edit self, script_at: Int) -> Night {
  claim if fails { identical(self, old self) }
  claim keeps_the_staging(old @trunk, @trunk) and keeps_the_gifts(old @trunk, @trunk)

  // The curtain stays down for want of a cast only if these actors have no way to play it.
  claim if fails Refusal.cannot_cast(_) {
    0 <= script_at < @trunk.size and cannot_be_cast(@trunk[script_at].play, @company.size)
  }

  // In a town, a play from the trunk isn't refused for any other reason.
  claim if fails and @phase is :in_town(_) and 0 <= script_at < @trunk.size {
    fails Refusal.cannot_cast(_)
  }

  // What's staged is the play as it stands now, by the people who are on the bus now. Being a
  // Production, it keeps the rules of casting.
  claim if succeeds {
    result.show is some(show)
      and 0 <= script_at < (old @trunk).size
      and show.production.play == (old @trunk)[script_at].play
      and show.production.actors == (old @company).map(member => member.actor)
  }

  // Its casting is the one that `cast` would have shown.
  claim if succeeds and result.show is some(show) {
    (old self).casting_of((old @trunk)[script_at]) == show.production
  }

  // It has an acted scene, and never two narrated scenes in a row.
  claim if succeeds and result.show is some(show) { is_fit_to_show(show.production.play) }

  // The review complains of that play's holes, and of no others, and counts what was narrated.
  claim if succeeds and result.show is some(show) {
    review.lists_the_holes(show.review, show.production.play)
      and review.counts_the_narration(show.review, show.production.play)
  }

  // It's this town's critic who judges, and the takings follow from that review.
  claim if succeeds and result.show is some(show) {
    (old @phase) is :in_town(here)
      and show.review.stars == review.stars_due(show.review, here.critic)
      and review.are_takings_for(show.takings, show.audience, show.review)
  }

  // The crowd is the one that was forecast, and nobody buys a ticket who can't have a seat.
  claim if succeeds and result.show is some(show) and (old @phase) is :in_town(here) {
    show.audience == crowd_due(old @fame, here, (old @trunk)[script_at])
      and show.audience <= here.seats
  }

  // Every dollar is accounted for, and fame follows the stars.
  claim if succeeds and result.show is some(show) {
    @cash
        == old @cash + show.takings.tickets - show.takings.refunds + show.takings.hat - result.wages
      and @fame == old @fame + 4 * (show.review.stars - 3)
  }

  // The showing counts against this play's next crowd, and against no other's.
  claim if succeeds {
    every at, before in old @trunk {
      @trunk[at].showings == before.showings + if at == script_at { 1 } else { 0 }
    }
  }

  town = @town()
  chosen = @script(script_at)
  production = @casting_of(chosen) else fail Refusal.cannot_cast(script_at)
  stand_ins = chosen.gifts.stand_ins(production)
  audience = @audience(town, chosen)
  verdict = review.review(production, town.critic)
  takings = review.takings(audience, verdict)

  @cash += takings.total()
  @fame += fame_per_star * (verdict.stars - 3)
  @trunk[script_at].showings += 1
  for cast_as in production.actor_of {
    if cast_as is some(actor) { @company[actor].roles_played += 1 }
  }

  @end_night(town, Show { production, stand_ins, audience, review: verdict, takings })
}

// The theater stays dark, but the company still has to be paid.
pub fn Tour.skip(edit self) -> Night {
  claim if fails { identical(self, old self) }
  claim keeps_the_staging(old @trunk, @trunk) and keeps_the_gifts(old @trunk, @trunk)
  claim if succeeds { @cash == old @cash - result.wages and @fame == old @fame }

  @end_night(@town(), none)
}

fn Tour.end_night(edit self, take town: Town, take show: Show?) -> Night {
  claim result.show == old show
  claim @cash == old @cash - result.wages and @fame == old @fame
  claim keeps_the_staging(old @trunk, @trunk) and keeps_the_gifts(old @trunk, @trunk)
  claim every at, script in old @trunk { @trunk[at].showings == script.showings }

  var news = List<News>()
  wages = @pay_wages(edit news)
  night_number = @diary.size + 1
  for member in @company.filter(member => member.is_leaving) { news.push(:left(member.actor.name)) }
  @company.retain(member => not member.is_leaving)
  @phase = @next_phase(night_number)
  if @phase is :on_the_road { @plan_ahead(night_number, edit news) }

  night = Night { town, show, wages, news }
  @diary.push(night)
  night
}

fn Tour.plan_ahead(edit self, nights_done: Size, edit news: List<News>) {
  if nights_with_a_notice.has(nights_done) and @company.size > diehards {
    edit weariest = @company.max_by(member => member.roles_played) else panic("the bus isn't empty")
    weariest.is_leaving = true
    news.push(:gave_notice(weariest.actor.name))
  }

  if nights_with_a_new_script.has(nights_done) {
    news.push(:new_script(@trunk.size))
    @trunk.push(Script { play: @season.plays[@trunk.size] })
  }
}

// The longest-serving are paid first, and anyone who can't be paid in full walks out.
fn Tour.pay_wages(edit self, edit news: List<News>) -> Size {
  var paid: Size = 0, staying = List<Member>()
  for member in @company {
    if member.wage <= @cash - paid {
      paid += member.wage
      staying.push(member)
    } else {
      news.push(:unpaid(member.actor.name))
    }
  }

  @cash -= paid
  @company = staying
  paid
}

fn Tour.next_phase(self, nights_done: Size) -> Phase {
  roads = @season.roads.get(nights_done) else return :over(:finished)
  if @company.is_empty() { return :over(:disbanded) }
  if roads.all(town => town.fuel > @cash) { :over(:stranded) } else { :on_the_road }
}
