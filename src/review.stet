// What a critic makes of a performance, and what the box office takes.
import ./play { Hole, Play, is_hole }
import ./production { Production }

pub const ticket_price = 3

// A review is out of 100 points, of which the acting gets up to 40.
const script_points = 60
const points_per_skill = 8
const no_ending_penalty = 15
const narration_penalty = 3

// Percentages of the audience who ask for their money back.
const refunds_per_hole = 12
const refunds_per_missing_minute = 2
pub const full_evening_minutes = 60

pub type Stars = Int where 1 <= it <= 5

pub table Critic | hole_penalty: Int {
  kindly         | 6
  fair           | 11
  savage         | 18
}

table stars_for(points: Int) -> Stars {
  ..=41   => 1
  42..=55 => 2
  56..=72 => 3
  73..=89 => 4
  else    => 5
}

pub data Review {
  holes: List<Hole>,
  narrated: List<Size>,
  has_ending: Bool,
  minutes: Int,
  kept_percent: Int,   // How much of the script's appeal is in the acted scenes.
  acting_tenths: Int,  // The average skill on show, from 10 to 50.
  stars: Stars,
}

fn kept_percent(play: Play) -> Int {
  kept = play.scenes.sum(scene => if scene.staging is :acted { Int(scene.appeal) } else { 0 })
  100 * kept / play.scenes.sum(scene => Int(scene.appeal))
}

fn acting_tenths(production: Production) -> Int {
  var skill_minutes = 0, minutes = 0
  for role, cast_as in production.actor_of {
    actor = cast_as else continue
    on_stage = production.play.minutes_on_stage(role)
    skill_minutes += on_stage * production.actors[actor].skill(production.play.roles[role].style)
    minutes += on_stage
  }

  10 * skill_minutes / minutes
}

// Each hole in the review is real, and each real one is in the review.
pub spec fn lists_the_holes(review: Review, play: Play) -> Bool {
  review.holes.all(hole => is_hole(play, hole.scene, hole.missing))
    and every scene in 0..play.scenes.size {
      every missing in 0..scene {
        if is_hole(play, scene, missing) { review.holes.has(Hole { scene, missing }) }
      }
    }
}

pub spec fn counts_the_narration(review: Review, play: Play) -> Bool {
  review.narrated.size == play.scenes.count(scene => scene.staging is :narrated)
}

// The marking scheme in NOTES.md. It has its own numbers, so that a slip in the code's is noticed.
pub spec fn stars_due(review: Review, critic: Critic) -> Int {
  per_hole = match critic {
    :kindly => 6
    :fair => 11
    :savage => 18
  }

  earned = 60 * review.kept_percent / 100 + 40 * review.acting_tenths / 50
  lost = per_hole * review.holes.size + 3 * review.narrated.size
  points = earned - lost - if review.has_ending { 0 } else { 15 }
  if points >= 90 { return 5 }
  if points >= 73 { return 4 }
  if points >= 56 { return 3 }
  if points >= 42 { 2 } else { 1 }
}

// Somebody has to be on stage in at least one scene.
pub fn review(production: Production, critic: Critic) -> Review {
  claim lists_the_holes(result, production.play)
  claim counts_the_narration(result, production.play)
  claim result.stars == stars_due(result, critic)

  holes = production.play.holes()
  narrated = production.play.narrated_scenes()
  has_ending = production.play.has_ending()
  kept = kept_percent(production.play)
  acting = acting_tenths(production)
  var points = script_points * kept / 100 + points_per_skill * acting / 10
  points -= critic.hole_penalty * holes.size + narration_penalty * narrated.size
  if not has_ending { points -= no_ending_penalty }

  Review {
    holes,
    narrated,
    has_ending,
    minutes: production.play.running_minutes(),
    kept_percent: kept,
    acting_tenths: acting,
    stars: stars_for(points),
  }
}

// The hat is passed round afterward, among those who didn't ask for a refund.
pub data Takings { tickets: Size, refunds: Size, hat: Size }

pub fn Takings.total(self) -> Int { @tickets - @refunds + @hat }

// 12% of the house for each hole and 2% for each minute short of an hour, rounded up.
spec fn refunds_due(audience: Int, review: Review) -> Int {
  percent = 12 * review.holes.size + 2 * max(60 - review.minutes, 0)
  (audience * min(percent, 100) + 99) / 100
}

// Tickets are $3, and those who stay put in 50 cents for each star above two.
pub spec fn are_takings_for(takings: Takings, audience: Int, review: Review) -> Bool {
  leaving = refunds_due(audience, review)
  takings.tickets == 3 * audience
    and takings.refunds == 3 * leaving
    and takings.hat == (audience - leaving) * max(review.stars - 2, 0) * 50 / 100
}

pub fn takings(audience: Size, review: Review) -> Takings {
  claim are_takings_for(result, audience, review)

  // However bad the show, it never refunds more than it sold.
  claim result.refunds <= result.tickets

  // A full evening that makes sense has no refunds, and a hole always has some.
  claim if review.holes.is_empty() and review.minutes >= 60 { result.refunds == 0 }
  claim if not review.holes.is_empty() and audience > 0 { result.refunds > 0 }

  missing_minutes = max(full_evening_minutes - review.minutes, 0)
  percent = refunds_per_hole * review.holes.size + refunds_per_missing_minute * missing_minutes
  unhappy = (audience * min(percent, 100)).ceil_div(100)
  Takings {
    tickets: audience * ticket_price,
    refunds: unhappy * ticket_price,
    hat: (audience - unhappy) * max(review.stars - 2, 0) / 2,
  }
}

// With the same crowd, more holes, fewer minutes or fewer stars never bring in more money.
pub proof fn more_holes_never_pay(audience: Size, better: Review, worse: Review) {
  require worse.holes.size >= better.holes.size
  require worse.minutes <= better.minutes and worse.stars <= better.stars
  claim every more: Takings {
    every less: Takings {
      if are_takings_for(more, audience, better) and are_takings_for(less, audience, worse) {
        less.tickets - less.refunds + less.hat <= more.tickets - more.refunds + more.hat
      }
    }
  }
}
