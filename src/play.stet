// A play: its roles, its scenes, which of them the player has cut or had narrated, and what that
// does to the running time and to the plot. Roles and scenes are known by their positions.

// The stage is dark for this long between one scene and the next.
pub const blackout_minutes = 2

pub const narration_minutes = 3

// The search for a casting takes time in proportion to 3 to the power of the number of roles. This
// is twelve and the Narrator.
pub const max_roles = 13

pub type Minutes = Int where 1 <= it <= 60
pub type Appeal = Int where 1 <= it <= 5
pub type Genre = comedy | tragedy | mystery | adventure
pub type Style = comic | serious

// What the player has decided to do with a scene.
pub type Staging = acted | narrated | cut

// `dressing` is how long the costume takes to put on.
pub data Role { name: Text, style: Style, costume: Text, dressing: Minutes }

const narrator_role = Role {
  name: "the Narrator",
  style: :serious,
  costume: "a shawl",
  dressing: 2,
}

// `roles` and `minutes` are as the scene was written, however it's staged.
pub data Scene {
  action: Text,
  fact: Text,  // What the audience learns here, worded to follow "nobody told us that".
  roles: List<Size>,
  needs: List<Size>,  // The earlier scenes whose facts this one relies on.
  minutes: Minutes,
  appeal: Appeal,
  staging: Staging = :acted,
}

pub fn Scene.running_minutes(self) -> Size {
  match @staging {
    :acted => @minutes
    :narrated => narration_minutes
    :cut => 0
  }
}

// Returns how many people the audience sees.
pub fn Scene.headcount(self) -> Size {
  match @staging {
    :acted => @roles.size
    :narrated => 1
    :cut => 0
  }
}

// The last role is always the Narrator. Like any role that's never on stage, it goes unlisted and
// needs no actor while nothing is narrated.
pub type Play {
  pub readonly title: Text,
  pub readonly genre: Genre,
  pub readonly roles: List<Role>,
  pub readonly scenes: List<Scene>,
}
  claim 1 <= @roles.size <= max_roles and @scenes.size > 0
  claim every scene in @scenes { scene.roles.all(role => role < @roles.size - 1) }
  claim @roles[@roles.size - 1] == narrator_role
  claim every at, scene in @scenes { scene.needs.all(need => need < at) }

// Adds the Narrator to these roles.
pub fn Play.new(
  title: Str,
  genre: Genre,
  take roles: List<Role>,
  take scenes: List<Scene>,
) -> Play {
  if roles.size >= max_roles or scenes.is_empty() { panic("a play is the wrong size") }
  for at, scene in scenes {
    if not scene.roles.all(role => role < roles.size) { panic("a scene has an unknown role") }
    if not scene.needs.all(need => need < at) { panic("a scene needs one that isn't earlier") }
  }

  roles.push(narrator_role)
  Play { title, genre, roles, scenes }
}

pub fn Play.narrator(self) -> Size { @roles.size - 1 }

// The scene at `scene` remains, but the one at `missing`, which it relies on, is cut.
pub data Hole { scene: Size, missing: Size }

// `after` is `before` with just these scenes staged this way, and nothing else changed.
pub spec fn is_revision(before: Play, after: Play, scenes: [Int], staging: Staging) -> Bool {
  after.title == before.title
    and after.genre == before.genre
    and after.roles == before.roles
    and after.scenes.size == before.scenes.size
    and every at, scene in before.scenes {
      after.scenes[at] == if scenes.has(at) { Scene { ..scene, staging } } else { scene }
    }
}

pub fn Play.set_staging(edit self, scene: Size, staging: Staging) {
  require scene < @scenes.size

  @scenes[scene].staging = staging
}

// Returns the positions of the scenes that will be acted or narrated.
pub fn Play.kept_scenes(self) -> List<Size> {
  var kept = List<Size>()
  for at, scene in @scenes {
    if scene.staging is not :cut { kept.push(at) }
  }

  kept
}

pub fn Play.narrated_scenes(self) -> List<Size> {
  claim result.size == @scenes.count(scene => scene.staging is :narrated)
  claim every at, scene in @scenes { result.has(at) == (scene.staging is :narrated) }

  @kept_scenes().filter(at => @scenes[at].staging is :narrated)
}

// A narrated ending is still an ending.
pub fn Play.has_ending(self) -> Bool { @scenes[@scenes.size - 1].staging is not :cut }

pub spec fn has_an_acted_scene(play: Play) -> Bool {
  any scene in play.scenes { scene.staging is :acted }
}

// There's an acted scene between any two narrated ones.
pub spec fn keeps_narration_apart(scenes: [Scene]) -> Bool {
  every later in 0..scenes.size {
    every earlier in 0..later {
      if scenes[earlier].staging is :narrated and scenes[later].staging is :narrated {
        any between in earlier..later { scenes[between].staging is :acted }
      }
    }
  }
}

pub spec fn is_fit_to_show(play: Play) -> Bool {
  has_an_acted_scene(play) and keeps_narration_apart(play.scenes)
}

// Why a play can't be left as it's staged, whoever is there to act it.
pub type Flaw = nothing_left | nothing_acted | narrated_in_a_row

pub fn Play.flaw(self) -> Flaw? {
  claim (result is none) == is_fit_to_show(self)
  claim (result == :nothing_left) == every scene in @scenes { scene.staging is :cut }
  claim (result == :narrated_in_a_row)
    == (has_an_acted_scene(self) and not keeps_narration_apart(@scenes))

  if @scenes.all(scene => scene.staging is :cut) { return :nothing_left }
  if not @scenes.any(scene => scene.staging is :acted) { return :nothing_acted }

  var follows_narration = false
  for at, scene in @scenes {
    // The scenes so far keep the rule, and the flag says if the last to remain was narrated.
    invariant keeps_narration_apart(@scenes[..at])
    invariant follows_narration == any earlier in 0..at {
      @scenes[earlier].staging is :narrated
        and every between in earlier..at { @scenes[between].staging is not :acted }
    }

    if scene.staging is :cut { continue }
    if scene.staging is :narrated and follows_narration { return :narrated_in_a_row }
    follows_narration = scene.staging is :narrated
  }

  none
}

pub fn Play.running_minutes(self) -> Int {
  kept = @scenes.filter(scene => scene.staging is not :cut)
  kept.sum(scene => Int(scene.running_minutes())) + blackout_minutes * max(kept.size - 1, 0)
}

fn Play.appears_in(self, role: Size, scene: Scene) -> Bool {
  match scene.staging {
    :acted => scene.roles.has(role)
    :narrated => role == @narrator()
    :cut => false
  }
}

pub fn Play.has_on_stage(self, role: Size, scene: Size) -> Bool {
  require scene < @scenes.size

  @appears_in(role, @scenes[scene])
}

// This is 0 for a role that needs no actor.
pub fn Play.minutes_on_stage(self, role: Size) -> Int {
  @scenes.sum(scene => if @appears_in(role, scene) { Int(scene.running_minutes()) } else { 0 })
}

// The scenes that are played in between, with a blackout before each, and one more after the last.
pub spec fn Play.time_offstage(self, earlier: Int, later: Int) -> Int {
  if not 0 <= earlier < later < @scenes.size { return 0 }
  between = @scenes[earlier + 1..later]
  2 + between.sum(scene => match scene.staging {
    :acted => 2 + scene.minutes
    :narrated => 2 + 3
    :cut => 0
  })
}

// Returns the time from the end of one scene to the start of a later one.
pub fn Play.minutes_between(self, earlier: Size, later: Size) -> Int {
  require earlier < later < @scenes.size
  claim result == @time_offstage(earlier, later)

  var minutes = blackout_minutes
  for scene in @scenes[earlier + 1..later] {
    if scene.staging is not :cut { minutes += scene.running_minutes() + blackout_minutes }
  }

  minutes
}

pub spec fn is_hole(play: Play, scene: Int, missing: Int) -> Bool {
  0 <= missing < scene < play.scenes.size
    and play.scenes[missing].staging is :cut
    and play.scenes[scene].staging is not :cut
    and play.scenes[scene].needs.has(missing)
}

pub fn Play.holes(self) -> List<Hole> {
  claim every hole in result { is_hole(self, hole.scene, hole.missing) }
  claim every scene in 0..@scenes.size {
    every missing in 0..scene {
      if is_hole(self, scene, missing) { result.has(Hole { scene, missing }) }
    }
  }

  // A play that's performed as it was written has no holes.
  claim if @scenes.all(scene => scene.staging is not :cut) { result.is_empty() }

  var holes = List<Hole>()
  for at, scene in @scenes {
    if scene.staging is :cut { continue }
    for need in scene.needs {
      if @scenes[need].staging is :cut { holes.push(Hole { scene: at, missing: need }) }
    }
  }

  holes
}

// Narrating leaves just the holes that acting the same scenes would.
pub proof fn narration_is_as_clear_as_acting(before: Play, told: Play, acted: Play, scenes: [Int]) {
  require is_revision(before, told, scenes, :narrated), is_revision(before, acted, scenes, :acted)
  claim every scene in 0..before.scenes.size {
    every missing in 0..scene {
      is_hole(told, scene, missing) == is_hole(acted, scene, missing)
    }
  }

  // A hole is only new if it's in a scene that has been brought back from being cut.
  claim every hole in told.holes() {
    is_hole(before, hole.scene, hole.missing)
      or (scenes.has(hole.scene) and before.scenes[hole.scene].staging is :cut)
  }

  // A narrated scene has a hole for each of its setups that's cut.
  claim every at, scene in told.scenes {
    every need in scene.needs {
      if scene.staging is :narrated and told.scenes[need].staging is :cut {
        told.holes().has(Hole { scene: at, missing: need })
      }
    }
  }
}
