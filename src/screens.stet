// What the player is told about the tour: the road, the town, the company and how it all ends.
import unicode
import ./casting
import ./commands { Verb }
import ./newspaper
import ./play { blackout_minutes, narration_minutes }
import ./playbill
import ./prose { banner, capitalized, letter, money, paragraph }
import ./season { Recruit, Town }
import ./tour { Ending, News, Night, Refusal, Show, Tour, score_per_fame }

pub fn welcome(tour: Tour, seed: Int) -> Text {
  picture = [
    "   .----------------------------------.",
    "   | [o] [o] [o] [o] [o] [o]   | |  |__\\",
    "   |    THEATER ON A BUS       | |      |",
    "   '---(O)---------------------'-'-(O)--'   summer no. {seed}",
  ]

  story =
    "Six actors, a heap of costumes, and {season.nights} nights to reach the Harvest Festival "
      + "with all the cash and fame that you can. Every play has more roles than you have actors, and "
      + "the actors won't all last the summer. Type help to see how it works."
  "{picture.join("\n")}\n\n{paragraph(story)}\n{company(tour)}\n{look(tour)}"
}

pub fn help() -> Text {
  rules: List<Text> = [
    "An actor can play several roles, if they never meet and there's time to dress for each. The "
      + "time is the scenes in between, and {blackout_minutes} minutes for every blackout. So a cut "
      + "can remove a role, but it can also take away somebody's time to change.",
    "The game chooses the casting, around any roles that you give. Type a role in full, as the cast chart "
      + "names it, and a * there marks its actor. It's free, and lasts until you give the role again, take "
      + "the play's roles back or lose the actor. If they can't all be played as you gave them, as many as "
      + "possible are.",
    "Critics like a whole script, an ending, and actors who suit their roles. If you cut a scene that a remaining "
      + "one needs, they'll find the plot hole. Holes bring refunds too, as does a show of under an hour.",
    "A narrated scene takes {narration_minutes} minutes, and only the Narrator is on stage: one more role for "
      + "somebody to play. It still tells its part of the plot, even the ending, and still needs the scenes "
      + "that set it up. But it loses its appeal, and every critic marks it down. At least one scene has to be "
      + "acted, and two narrated scenes can't follow each other.",
    "Crowds come for fame and for a genre that they like, and less for a play that you've shown before. "
      + "Four stars or five add to your fame, and fill the hat. Whoever has played the most roles is the "
      + "next to leave. Your score is your cash, plus {score_per_fame} for each point of fame.",
  ]

  table_text = unicode.format_table(Verb.all.map(verb => ["  {verb.example}", verb.meaning]), [])
  "{table_text}\n{rules.map(rule => paragraph(rule)).join("\n")}"
}

pub fn company(tour: Tour) -> Text {
  var rows: List<List<Text>> = [["Actor", "Comic", "Serious", "Wage", "Roles", ""]]
  for member in tour.company {
    actor = member.actor
    rows.push([
      actor.name,
      "*".repeat(actor.comic),
      "*".repeat(actor.serious),
      money(member.wage),
      "{member.roles_played}",
      if member.is_leaving { "LEAVES after night {tour.diary.size + 1}" } else { member.quirk },
    ])
  }

  unicode.format_table(rows, [:left, :left, :left, :right, :right])
}

pub fn plays(tour: Tour) -> Text {
  var rows: List<List<Text>> = [["", "Play", "Genre", "Min", "Needs", "Holes", "Shown"]]
  if tour.phase is :in_town(_) { rows[0].push("Crowd") }
  for at, script in tour.trunk {
    play = script.play
    needs = casting.fewest_actors(play)
    var row: List<Text> = [
      letter(at),
      play.title,
      play.genre.name,
      "{play.running_minutes()}",
      if needs > tour.company.size { "(!) {needs}" } else { "{needs}" },
      "{play.holes().size}",
      "{script.showings}",
    ]

    if tour.phase is :in_town(here) { row.push("{tour.audience(here, script)}") }
    rows.push(row)
  }

  unicode.format_table(rows, [:left, :left, :left, :right, :right, :right, :right, :right])
}

fn heading(tour: Tour, place: Str) -> Text {
  title = banner("Night {tour.diary.size + 1} of {season.nights}: {place}")
  actors = tour.company.size.with_noun("actor", "actors")
  "{title}{money(tour.cash)} in the box, fame {tour.fame}, {actors} on {money(tour.wage_bill())} a night.\n"
}

fn recruit_text(recruit: Recruit) -> Text {
  actor = recruit.member.actor
  "{actor.name} (comic {actor.comic}, serious {actor.serious}) would join for {money(recruit.fee)}, "
    + "and then {money(recruit.member.wage)} a night."
}

fn roads(tour: Tour) -> Text {
  var rows: List<List<Text>> = [["", "Town", "Fuel", "Seats", "Likes", "Critic"]], notes = ""
  for at, town in tour.roads() {
    rows.push([
      "{at + 1}",
      capitalized(town.name),
      money(town.fuel),
      "{town.seats}",
      town.taste.name,
      town.critic.name,
    ])
    if town.recruit is some(recruit) {
      notes.add(paragraph("In {town.name}, {recruit_text(recruit)}"))
    }
  }

  choices = unicode.format_table(rows, [:right, :left, :right, :right])
  "{heading(tour, "on the road")}\n{choices}{notes}\n{plays(tour)}\nWhere to? (go 1, read a, company, help)\n"
}

fn town(tour: Tour, here: Town) -> Text {
  var text = heading(tour, here.name)
  text.add(
    "The hall seats {here.seats}, the town likes {here.taste.name}, and its critic is {here.critic.name}.\n"
  )
  if here.recruit is some(recruit) { text.add("{recruit_text(recruit)} (hire)\n") }
  "{text}\n{plays(tour)}\nWhat's on tonight? (read a, cast a, cut a 3, hint a, perform a)\n"
}

table rank(score: Int) -> Str {
  ..=999      => "a Public Nuisance"
  1000..=2199 => "a band of Strolling Players"
  2200..=3499 => "a Respectable Company"
  3500..=4699 => "the Toast of the Provinces"
  else        => "a National Treasure"
}

fn scrapbook(tour: Tour) -> Text {
  var rows = List<List<Text>>()
  for at, night in tour.diary {
    var row: List<Text> = ["{at + 1}", capitalized(night.town.name)]
    row.append(match night.show {
      some(show) => [
        show.production.play.title,
        "*".repeat(show.review.stars),
        money(show.takings.total()),
      ]
      none => ["(dark)"]
    })

    rows.push(row)
  }

  unicode.format_table(rows, [:right, :left, :left, :left, :right])
}

fn ending(tour: Tour, how: Ending) -> Text {
  story: Text = match how {
    :finished => "The festival lights go out, and the bus turns for home.\n"
      + "You'll be remembered as {rank(tour.score())}."
    :stranded => "There's no money for fuel. The bus is still there, and hens live in it."
    :disbanded => "The last actor has gone. You sit among the wigs and think about accountancy."
  }

  score = "With {money(tour.cash)} and fame {tour.fame}, you score {tour.score().with_commas()}."
  "{banner("The end of the tour")}{scrapbook(tour)}\n{score}\n{story}\n"
}

pub fn look(tour: Tour) -> Text {
  match tour.phase {
    :on_the_road => roads(tour)
    :in_town(here) => town(tour, here)
    :over(how) => ending(tour, how)
  }
}

fn news_text(tour: Tour, news: News) -> Text {
  match news {
    :unpaid(name) => "{name} can't be paid, and walks out."
    :gave_notice(name) => "{name} is worn out, and will leave after one more night."
    :left(name) => "{name} hands back the wigs, and catches the train home."
    :new_script(at) =>
      "A new script has come in the mail: {letter(at)}, {tour.trunk[at].play.title}."
  }
}

fn show_report(show: Show, issue: Size) -> Text {
  report = "{newspaper.notice(show, issue)}\n{newspaper.box_office(show)}"
  if show.stand_ins.is_empty() { return report }
  "{playbill.stand_in_sentence(show.stand_ins)}\n{report}"
}

pub fn evening(tour: Tour, night: Night) -> Text {
  var text: Text = match night.show {
    some(show) => show_report(show, tour.diary.size)
    none => "The theater stays dark.\n"
  }

  text.add("You pay {money(night.wages)} in wages.\n")
  for news in night.news { text.add(paragraph(news_text(tour, news))) }
  "{text}\n{look(tour)}"
}

pub fn refusal(tour: Tour, why: Refusal) -> Text {
  reason: Text = match why {
    :tour_is_over => "The tour is over."
    :not_in_town => "You're between towns. Choose one first, as in: go 1"
    :already_in_town => "The night isn't over yet. Either perform a play, or skip."
    :no_such_road => "No such town is on offer. Type look to see the choice."
    :no_such_play => "The plays in the trunk are A to {letter(tour.trunk.size - 1)}."
    :no_such_scene => "The play has no such scene, so nothing was changed."
    :no_such_role => "The play has no such role, so nothing was changed."
    :flawed(:nothing_left) => "At least one scene has to stay in, so nothing was changed."
    :flawed(:nothing_acted) => "At least one scene has to be acted, so nothing was changed."
    :flawed(:narrated_in_a_row) =>
      "Two narrated scenes can't follow each other, so nothing was changed."
    :nobody_to_hire => "Nobody here is looking for work."
    :no_such_actor => "Nobody of that name is on the bus."
    :last_actor => "You can't fire your last actor."
    :cannot_cast(script_at) =>
      "The curtain stays down.\n{playbill.obstacle(tour.trunk[script_at].play, tour.company.size)}"
        + "Cut some scenes, or try: hint {letter(script_at).lower_ascii()}"
    :cannot_afford(price) => "That costs {money(price)}, and you have {money(tour.cash)}."
  }

  "{reason}\n"
}
