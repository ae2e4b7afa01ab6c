// What the player is told about the tour: the road, the town, the company and how it all ends.
import unicode
import ./casting
import ./commands { Verb }
import ./newspaper
import ./playbill
import ./prose { capitalized, letter, money, paragraph }
import ./season { Recruit, Town }
import ./tour { Ending, News, Night, Refusal, Tour }

pub fn welcome(tour: Tour, seed: Int) -> Text {
  picture = [
    "   .----------------------------------.",
    "   | [o] [o] [o] [o] [o] [o]   | |  |__\\",
    "   |    THEATER ON A BUS       | |      |",
    "   '---(O)---------------------'-'-(O)--'   summer no. {seed}",
  ]

  story =
    "Six actors, a heap of costumes, and {season.nights} nights to reach the Harvest Festival "
      + "with all the cash and fame that you can. Every play has more roles than you have actors, and "
      + "the actors won't all last the summer. Type help to see how it works."
  "{picture.join("\n")}\n\n{paragraph(story)}\n{company(tour)}\n{look(tour)}"
}

pub fn help() -> Text {
  unicode.format_table(Verb.all.map(verb => ["  {verb.example}", verb.meaning]), [])
}

pub fn company(tour: Tour) -> Text {
  var rows: List<List<Text>> = [["Actor", "Comic", "Serious", "Wage", "Roles", ""]]
  for member in tour.company {
    actor = member.actor
    rows.push([
      actor.name,
      "*".repeat(actor.comic),
      "*".repeat(actor.serious),
      money(member.wage),
      "{member.roles_played}",
      if member.is_leaving { "LEAVES after the next night" } else { member.quirk },
    ])
  }

  unicode.format_table(rows, [:left, :left, :left, :right, :right])
}

pub fn plays(tour: Tour) -> Text {
  var rows: List<List<Text>> = [["", "Play", "Genre", "Min", "Needs", "Holes", "Shown"]]
  if tour.phase is :in_town(_) { rows[0].push("Crowd") }
  for at, script in tour.trunk {
    play = script.play
    needs = casting.fewest_actors(play)
    var row: List<Text> = [
      letter(at),
      play.title,
      play.genre.name,
      "{play.running_minutes()}",
      if needs > tour.company.size { "(!) {needs}" } else { "{needs}" },
      "{play.holes().size}",
      "{script.showings}",
    ]

    if tour.phase is :in_town(here) { row.push("{tour.audience(here, script)}") }
    rows.push(row)
  }

  unicode.format_table(rows, [:left, :left, :left, :right, :right, :right, :right, :right])
}

fn heading(tour: Tour, place: Str) -> Text {
  title = "== Night {tour.diary.size + 1} of {season.nights}: {place} ".pad_end(79, '=')
  actors = tour.company.size.with_noun("actor", "actors")
  "{title}\n{money(tour.cash)} in the box, fame {tour.fame}, {actors} on {money(tour.wage_bill())} a night.\n"
}

fn recruit_text(recruit: Recruit) -> Text {
  actor = recruit.member.actor
  "{actor.name} (comic {actor.comic}, serious {actor.serious}) would join for {money(recruit.fee)}, "
    + "and then {money(recruit.member.wage)} a night."
}

fn roads(tour: Tour) -> Text {
  var rows: List<List<Text>> = [["", "Town", "Fuel", "Seats", "Likes", "Critic"]], notes = ""
  for at, town in tour.roads() {
    rows.push([
      "{at + 1}",
      capitalized(town.name),
      money(town.fuel),
      "{town.seats}",
      town.taste.name,
      town.critic.name,
    ])
    if town.recruit is some(recruit) {
      notes.add(paragraph("In {town.name}, {recruit_text(recruit)}"))
    }
  }

  choices = unicode.format_table(rows, [:right, :left, :right, :right])
  "{heading(tour, "on the road")}\n{choices}{notes}\n{plays(tour)}\nWhere to? (go 1, read a, company, help)\n"
}

fn town(tour: Tour, here: Town) -> Text {
  var text = heading(tour, here.name)
  text.add(
    "The hall seats {here.seats}, the town likes {here.taste.name}, and its critic is {here.critic.name}.\n"
  )
  if here.recruit is some(recruit) { text.add("{recruit_text(recruit)} (hire)\n") }
  "{text}\n{plays(tour)}\nWhat's on tonight? (read a, cast a, cut a 3, hint a, perform a)\n"
}

fn ending(tour: Tour, how: Ending) -> Text {
  story = match how {
    :finished => "The festival lights go out, and the bus turns for home."
    :stranded => "There's no money for fuel. The bus is still there, and hens live in it."
    :disbanded => "The last actor has gone. You sit among the wigs and think about accountancy."
  }

  "{"== The end of the tour ".pad_end(79, '=')}\n{story}\nYou end with {money(tour.cash)}.\n"
}

pub fn look(tour: Tour) -> Text {
  match tour.phase {
    :on_the_road => roads(tour)
    :in_town(here) => town(tour, here)
    :over(how) => ending(tour, how)
  }
}

fn news_text(tour: Tour, news: News) -> Text {
  match news {
    :unpaid(name) => "{name} can't be paid, and walks out."
    :gave_notice(name) => "{name} is worn out, and will leave after one more night."
    :left(name) => "{name} hands back the wigs, and catches the train home."
    :new_script(at) =>
      "A new script has come in the mail: {letter(at)}, {tour.trunk[at].play.title}."
  }
}

pub fn evening(tour: Tour, night: Night) -> Text {
  var text: Text = match night.show {
    some(show) => "{newspaper.notice(show, tour.diary.size)}\n{newspaper.box_office(show)}"
    none => "The theater stays dark.\n"
  }

  text.add("You pay {money(night.wages)} in wages.\n")
  for news in night.news { text.add(paragraph(news_text(tour, news))) }
  "{text}\n{look(tour)}"
}

pub fn refusal(tour: Tour, why: Refusal) -> Text {
  reason: Text = match why {
    :tour_is_over => "The tour is over."
    :not_in_town => "You're between towns. Choose one first, as in: go 1"
    :already_in_town => "The night isn't over yet. Either perform a play, or skip."
    :no_such_road => "No such town is on offer. Type look to see the choice."
    :no_such_play => "The plays in the trunk are A to {letter(tour.trunk.size - 1)}."
    :no_such_scene => "The play has no such scene, so nothing was changed."
    :nothing_left => "At least one scene has to stay in, so nothing was changed."
    :nobody_to_hire => "Nobody here is looking for work."
    :no_such_actor => "Nobody of that name is on the bus."
    :last_actor => "You can't fire your last actor."
    :cannot_cast(script) =>
      "The curtain stays down.\n{playbill.obstacle(tour.trunk[script].play, tour.company.size)}"
        + "Cut some scenes, or try: hint {letter(script).lower_ascii()}"
    :cannot_afford(price) => "That costs {money(price)}, and you have {money(tour.cash)}."
  }

  "{reason}\n"
}
