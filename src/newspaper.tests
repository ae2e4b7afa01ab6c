import random
import ./casting
import ./play { Genre, Staging }
import ./playwright
import ./samples {
  average_actors, haunting, printed_holes, reports_the_holes, role, scene, whodunit, with_bits_cut,
  with_cuts, with_narration,
}

fn staged(play: Play, actor_count: Size) -> Show {
  reviewed(casting.cast(play, average_actors(actor_count)))
}

fn reviewed(take cast: Production?) -> Show {
  production = cast else panic("too few actors")
  verdict = review.review(production, :fair)
  takings = review.takings(100, verdict)
  Show { production, stand_ins: [], audience: 100, review: verdict, takings }
}

test "each wording of a complaint names the scene that was played, and the fact that was cut" {
  expect printed_holes(notice(staged(with_cuts(whodunit(), [0, 1]), 1), 0)) == [
    "Scene 3 assumes we know that the Colonel is dead. Nobody told us.",
    "In scene 4, it seems that the butler limps. Since when?",
    "We gather from scene 5 that the Colonel is dead. This was news.",
    "Scene 5 assumes we know that the butler limps. Nobody told us.",
  ]
}

test "however a small play is cut, every issue prints all of its holes and no others" {
  play = with_bits_cut(whodunit(), each(0..31))
  for issue in 1..=10 {
    expect reports_the_holes(notice(staged(play, 1), issue), play)
  }
}

test "the paper prints all the holes that any cuts make in a generated play" {
  var rng = random.new(1), most_holes = 0
  whole = playwright.write(edit rng, each(Genre.all))
  an_actor_each: List<Size?> = List.filled_by(whole.narrator(), at => some(Size(at))) + [none]
  for bits in 0..(1 << whole.scenes.size) - 1 {
    play = with_bits_cut(whole, bits)
    paper = notice(reviewed(Production.of(play, average_actors(12), an_actor_each)), bits)
    expect reports_the_holes(paper, play)
    most_holes = max(most_holes, printed_holes(paper).size)
  }

  expect most_holes >= 6
}

test "a notice gives the stars, the crowd, the doubling and what was wrong" {
  expect notice(staged(haunting(), 2), 1) == """
      | The Courier   [****.]   A SMALL COMPANY, A LARGE EVENING
      |
      | The Haunting played to 100 people. Not a line was lost. The acting was
      | willing, if miscast. Actor 1 appeared as Ghost and Knight. It was over in
      | 32 minutes, and we had paid for an hour.

    """

  expect notice(staged(with_cuts(whodunit(), [4]), 1), 2) == """
      | The Gazette   [***..]   WORTH THE WALK, IF YOU LIVE NEARBY
      |
      | Whodunit played to 100 people. We missed a scene or two. The acting was
      | willing, if miscast. It didn't so much end as stop.

    """
}

test "the paper complains of short measure only below an hour" {
  (minutes, is_short) = each((59, true), (60, false))
  solo = Play("Solo", :comedy, [role("Fool", 1)], [scene([0], minutes)])
  expect notice(staged(solo, 1), 0).contains("over in") == is_short
}

test "the narrated scenes are named straight after the remark on the script" {
  (told, remarks) = each(
    ([4], "We missed a scene or two. Scene 5 was only narrated. The acting"),
    ([1, 3], "with an ax. Scenes 2 and 4 were only narrated. The acting"),
    ([0, 2, 4], "with an ax. Scenes 1, 3 and 5 were only narrated. The acting"),
  )

  paper =
    notice(staged(with_narration(whodunit(), told.map(at => Size(at))), 1), 0).replace("\n  |", "")
  expect paper.contains(remarks) and paper.contains("appeared as Sleuth and the Narrator.")
  expect not paper.contains("end as stop")
}

test "however a small play is cut and narrated, the paper prints all of its holes and no others" {
  var play = whodunit()
  for at in 0..play.scenes.size { play.set_staging(at, each(Staging.all)) }
  if play.kept_scenes().is_empty() { return }
  expect reports_the_holes(notice(staged(play, 1), 0), play)
}
