// The stock plots that plays are made from.
//
// In their text, $hero, $friend, $villain and $elder are the four leads, and $first and $second are
// the plot's own parts. A `$` puts that role on stage in the scene, and a `~` only speaks of it.
// ~thing and ~place are chosen for each play.
import ./play { Genre, Minutes, Role }

// `needs` has positions in the same plot. `victim` is the word for a lead who dies in this beat of
// a main plot, before its ending.
pub data Beat { action: Text, fact: Text, needs: List<Size>, victim: Text? = none }

// A main plot names the play, and its last beat ends it.
// A subplot may add its `payoff` to that ending.
pub data Plot { parts: List<Role>, beats: List<Beat>, titles: List<Text> = [], payoff: Text = "" }

fn beat(action: Str, fact: Str = "", needs: [Size] = []) -> Beat {
  Beat { action, fact, needs: copy needs }
}

fn comic(name: Str, costume: Str, dressing: Minutes) -> Role {
  Role { name, style: :comic, costume, dressing }
}

fn serious(name: Str, costume: Str, dressing: Minutes) -> Role {
  Role { name, style: :serious, costume, dressing }
}

pub fn main_plots(genre: Genre) -> List<Plot> {
  match genre {
    :comedy => [
      Plot {
        titles: ["Much Ado in ~place", "Two Fools and a ~thing"],
        parts: [comic("the Twin", "a matching wig", 6)],
        beats: [
          beat(
            "$hero confides in $friend about a twin, lost at sea with the ~thing.",
            "~hero has a twin",
          ),
          beat(
            "$first comes ashore, and promptly gets engaged to $villain.",
            "~villain is engaged",
            [0],
          ),
          beat(
            "$villain drags a baffled $hero before $elder to name the day.",
            "the wedding is tomorrow",
            [1],
          ),
          beat("$friend hides $first in a laundry basket.", "somebody is in the laundry", [0]),
          beat("At the altar, $villain finds $hero in the pew and $first in the basket.", needs: [
            2, 3,
          ]),
        ],
      },
      Plot {
        titles: ["Married by Friday", "Mind the ~thing"],
        parts: [comic("the Lawyer", "a horsehair wig", 4)],
        beats: [
          beat(
            "$first reads the will: $hero gets the ~thing by marrying before Friday.",
            "~hero must marry by Friday",
          ),
          beat(
            "$hero and $friend agree to fake a romance, strictly as business.",
            "the romance is a sham",
            [0],
          ),
          beat(
            "$villain bribes $elder to put every clock in ~place forward.",
            "the clocks are wrong",
            [0],
          ),
          beat(
            "$friend, rehearsing the vows with $elder, is appalled to mean them.",
            "~friend is in love",
            [1],
          ),
          beat("$hero weds $friend for love, and $villain learns it is still Thursday.", needs: [
            2, 3,
          ]),
        ],
      },
    ]
    :tragedy => [
      Plot {
        titles: ["The Bitter ~thing", "~hero's Revenge"],
        parts: [serious("the Ghost", "a shroud and chains", 12)],
        beats: [
          beat("$first rises, and tells $hero of murder by ~villain.", "~villain is a murderer"),
          beat(
            "$hero swears revenge on the ~thing, while $friend begs for patience.",
            "~hero has sworn revenge",
            [0],
          ),
          beat("$villain and $elder poison the festival wine.", "the wine is poisoned"),
          Beat {
            action: "$hero stabs a curtain, and $elder falls out of it, dying.",
            fact: "~elder is dead",
            needs: [1],
            victim: "elder",
          },
          beat(
            "$hero kills $villain over the coffin, and $friend drinks to peace, fatally.",
            needs: [2, 3],
          ),
        ],
      },
      Plot {
        titles: ["The Fall of ~place", "~hero, or the ~thing"],
        parts: [serious("the Oracle", "gold paint", 14)],
        beats: [
          beat(
            "$first warns $hero that whoever holds the ~thing will be betrayed.",
            "there is a prophecy",
          ),
          beat("$villain whispers to $hero that ~friend is the traitor.", "~friend is suspected", [
            0,
          ]),
          beat("$hero banishes $friend, and $elder can't prevent it.", "~friend was banished", [1]),
          beat(
            "$villain tricks $elder out of the key to the city gate.",
            "~villain has the key to the gate",
          ),
          beat("$villain storms the gate, and $friend returns in time to die for $hero.", needs: [
            2, 3,
          ]),
        ],
      },
    ]
    :mystery => [
      Plot {
        titles: ["Midnight in ~place", "The Sinister Hand"],
        parts: [serious("the Corpse", "a dagger harness", 9)],
        beats: [
          beat(
            "$elder and $villain find $first in the library, and the ~thing gone.",
            "there has been a murder",
          ),
          beat("$hero notices that $villain is left-handed.", "~villain is left-handed"),
          beat(
            "$friend shows $hero that $first was stabbed from the left.",
            "the killer is left-handed",
            [0],
          ),
          beat(
            "$elder gives $friend a false alibi, out of misplaced loyalty.",
            "the alibi is false",
            [0],
          ),
          beat("$hero tosses an apple to $villain, who catches it, and $elder recants.", needs: [
            1, 2, 3,
          ]),
        ],
      },
      Plot {
        titles: ["The ~place ~thing", "The Case of the ~thing"],
        parts: [comic("the Forger", "an inky smock", 3)],
        beats: [
          beat("$elder hires $hero to guard the famous ~thing.", "the ~thing is priceless"),
          beat("$villain pays $first for a copy, made of marzipan.", "there is a marzipan copy", [
            0,
          ]),
          beat(
            "The lights go out, and $friend is arrested on the word of $villain.",
            "~friend has been framed",
            [0],
          ),
          beat(
            "$hero and $elder follow a trail of ants to the display case.",
            "the ants know something",
            [1],
          ),
          beat("$hero eats the evidence, clearing $friend and ruining $villain.", needs: [2, 3]),
        ],
      },
    ]
    :adventure => [
      Plot {
        titles: ["The Lost ~thing", "Beyond ~place"],
        parts: [comic("the Castaway", "a knee-length beard", 10)],
        beats: [
          beat("$elder gives $hero half of a map to the ~thing.", "there is a map"),
          beat(
            "$hero and $friend set sail, with $villain as a suspiciously good cook.",
            "they have gone to sea",
            [0],
          ),
          beat("$villain mutinies, and maroons $hero and $friend.", "there was a mutiny", [1]),
          beat(
            "$friend finds the other half of the map, tattooed on $first.",
            "the map is complete",
            [0],
          ),
          beat("$hero and $friend dig up the prize, and leave $villain the hole.", needs: [2, 3]),
        ],
      },
      Plot {
        titles: ["~hero of ~place", "The Dragon's ~thing"],
        parts: [serious("the Dragon", "wings and a tail", 15)],
        beats: [
          beat(
            "$villain tells $elder that a dragon has stolen the ~thing.",
            "the dragon is blamed",
          ),
          beat("$elder sends $hero and $friend up the mountain to slay it.", "there is a quest", [
            0,
          ]),
          beat("$hero pulls a thorn from the foot of $first.", "the dragon owes a favor", [1]),
          beat("$friend sees $villain polishing the stolen goods.", "~villain is the thief", [0]),
          beat("$hero flies home on $first, who sits on $villain.", needs: [2, 3]),
        ],
      },
    ]
  }
}

pub const subplots: List<Plot> = [
  Plot {
    parts: [comic("the Maid", "an apron", 1), comic("the Postman", "a cap and bag", 2)],
    beats: [
      beat("$second gives $first a letter that was meant for ~villain.", "a letter went astray"),
      beat(
        "$first steams it open, and reads the worst parts to $friend.",
        "the letter is damning",
        [0],
      ),
    ],
    payoff: "$first reads the letter aloud.",
  },
  Plot {
    parts: [comic("the Bear", "a full fur suit", 13), comic("the Showman", "a tailcoat", 3)],
    beats: [
      beat("$second loses $first, and apologizes to $elder.", "a bear is loose"),
      beat("$hero shares a sandwich with $first.", "the bear has made a friend", [0]),
      beat("$second sells $villain a bear whistle that doesn't work.", "the whistle is useless", [
        0,
      ]),
    ],
    payoff: "$first ignores the whistle.",
  },
  Plot {
    parts: [serious("the Beggar", "rags", 2), serious("the Nurse", "a starched cap", 4)],
    beats: [
      beat("$second tells $friend of a royal baby with a birthmark.", "an heir is missing"),
      beat("$villain kicks $first, whose sleeve tears.", "the Beggar has a birthmark"),
      beat("$second sees the mark, and kneels to $first.", "the Beggar is royal", [0, 1]),
    ],
    payoff: "$first takes the throne.",
  },
  Plot {
    parts: [serious("the Knight", "plate armor", 15), comic("the Squire", "a tabard", 2)],
    beats: [
      beat(
        "$first vows before $elder and $second never to speak again.",
        "the Knight is sworn to silence",
      ),
      beat("$second interprets for $first, and gets $hero into a duel.", "a duel is owed", [0]),
    ],
    payoff: "$first arrives for the duel.",
  },
  Plot {
    parts: [
      serious("the Witch", "a nose and warts", 9),
      comic("the Mayor", "a chain of office", 3),
    ],
    beats: [
      beat("$second fines $first for parking a broom.", "the Witch has a grudge"),
      beat("$first curses $second to honk like a goose.", "the Mayor is cursed", [0]),
      beat("$friend and $elder teach $second to honk an apology.", "the Mayor is sorry", [1]),
    ],
    payoff: "$first lifts the curse.",
  },
  Plot {
    parts: [serious("the Soldier", "boots and braid", 7), serious("the Widow", "a black veil", 5)],
    beats: [
      beat("$second tells $elder of a husband who never came home.", "the Widow is still waiting"),
      beat("$first, who has no memory, hums a waltz to $hero.", "the Soldier remembers a waltz"),
      beat("$second hears $first humming, and drops a tray.", "the two are reunited", [0, 1]),
    ],
    payoff: "$first is home to see it.",
  },
  Plot {
    parts: [comic("the Inventor", "goggles", 1), serious("the Automaton", "tin and rivets", 12)],
    beats: [
      beat(
        "$first shows $villain and $elder a machine that can't lie: $second.",
        "the machine can't lie",
      ),
      beat("$second asks $friend what it is like to have a heart.", "the machine has feelings", [
        0,
      ]),
    ],
    payoff: "$second weeps oil.",
  },
  Plot {
    parts: [
      serious("the Bishop", "robes and a miter", 8),
      comic("the Smuggler", "an eye patch", 1),
    ],
    beats: [
      beat(
        "$second hides gunpowder in the organ, while $first naps.",
        "the organ is full of gunpowder",
      ),
      beat("$first promises $hero and $friend a very loud hymn.", "a hymn is planned", [0]),
    ],
    payoff: "$first plays the organ, once.",
  },
]

// These need nothing and tell nothing, but they give everyone else time to change.
pub const interludes: List<Plot> = [
  Plot {
    parts: [comic("the Porter", "a nightcap", 1)],
    beats: [beat("$first answers the door, eventually.")],
  },
  Plot {
    parts: [serious("the Moon", "a silver hoop", 6)],
    beats: [beat("$first reflects on the follies of ~place.")],
  },
  Plot {
    parts: [comic("the Fool", "cap and bells", 3)],
    beats: [beat("$first juggles three turnips and a grievance.")],
  },
  Plot {
    parts: [serious("the Sexton", "muddy boots", 2)],
    beats: [beat("$first digs a grave, on the off chance.")],
  },
  Plot { parts: [serious("Time", "wings and a scythe", 8)], beats: [beat("$first passes.")] },
]
