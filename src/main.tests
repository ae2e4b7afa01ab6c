// These tests run the real main on a simulated machine.
import server/scenarios { becomes_true, run_command, start_command }

fn with_game(scene: fn()) { scenarios.run(main, autostart: false, scene) }

test "each line is answered before the next is read, until the player quits" with scenarios {
  with_game(() => {
    process = start_command("--seed 1")
    expect becomes_true(1s, () => process.stdout().contains("Where to?"))
    process.type_text("go 1\n")
    expect becomes_true(1s, () => process.stdout().contains("The hall seats"))
    process.type_text("quit\n")
    expect process.wait_for_exit(1s) == 0
  })
}

test "a seed repeats a summer, and the input may end at any point" with scenarios {
  with_game(() => {
    first = run_command("--seed 5", input: "go 1")
    expect first.exit_code == 0 and first.stdout.contains("The hall seats")
    expect run_command("--seed 5", input: "\r\nGO 1\r\n") == first
    expect run_command("--seed 6", input: "go 1") != first
    expect run_command("").stdout.contains("summer no.")
  })
}

test "a seed that isn't a number is refused before the game starts" with scenarios {
  with_game(() => {
    refused = run_command("--seed june")
    expect refused.exit_code == 2 and refused.stdout == "" and refused.stderr.contains("integer")
  })
}

test "a blank line gets no reply, and nothing after quit is read" with scenarios {
  with_game(() => {
    played = run_command("--seed 3", input: "\nhelp me\nDance\nquit now\nquit\nlook\n")
    welcome = run_command("--seed 3").stdout
    replies = [
      screens.help(),
      "That isn't a command. Type help to see them.\n",
      "Type it like this: quit\n",
      "You hand in the keys of the bus, with $120 in the box.\n",
    ]

    expect played.exit_code == 0 and played.stdout == "{welcome}\n{replies.join("\n")}"
  })
}

test "the tour's last screen is the last thing printed" with scenarios {
  with_game(() => {
    stranded = run_command("--seed 12", input: "go 1\nskip\nlook\n")
    expect stranded.exit_code == 0 and stranded == run_command("--seed 12", input: "go 1\nskip\n")
  })
}

test "a company that never performs doesn't get far" with scenarios {
  with_game(() => {
    output = run_command("--seed 1", input: "go 1\nskip\n".repeat(10) + "help\n").stdout
    expect output.contains("The end of the tour") and not output.contains("abandon the tour")
  })
}

test "the first night in the README can be played as it's shown" with scenarios {
  with_game(() => {
    moves = "go 1\nread a\ncast a\nhint a\ncut a 5\nperform a\n"
    output = run_command("--seed 12", input: moves).stdout
    expect output.contains("6 actors can't cover") and output.contains("\ncut a 5\n")
    expect output.contains("""
      The Dragon's Locket has 10 of its 11 scenes, and runs 93 minutes. It needs 6
      actors, and you have 6.
        Plot hole: Without 5, nobody knows in 10 that an heir is missing.

        | The Courier   [****.]   A SMALL COMPANY, A LARGE EVENING
        |
        | The Dragon's Locket played to 80 people. We missed a scene or two. The
        | acting was superb. Edith appeared as Mirabel, the Squire and the Beggar,
        | and should lie down.
        | Plot hole: In scene 10, it seems that an heir is missing. Since when?

      Tickets $240, less refunds $30, plus $70 in the hat: you take $280.
      You pay $128 in wages.
      Edith is worn out, and will leave after one more night.

      == Night 2 of 10
      """)
  })
}
