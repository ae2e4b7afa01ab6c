// A play: its roles, its scenes, the cuts that the player has made, and what those cuts do to the
// running time and to the plot. Roles and scenes are known by their positions in the play.

// The stage is dark for this long between one scene and the next.
pub const blackout_minutes = 2

// The search for a casting takes time in proportion to 3 to the power of the number of roles.
pub const max_roles = 12

pub type Minutes = Int where 1 <= it <= 60
pub type Appeal = Int where 1 <= it <= 5
pub type Genre = comedy | tragedy | mystery | adventure
pub type Style = comic | serious

// What the player has decided to do with a scene.
pub type Staging = acted | cut

// `dressing` is how long the costume takes to put on.
pub data Role { name: Text, style: Style, costume: Text, dressing: Minutes }

pub data Scene {
  action: Text,
  fact: Text,  // What the audience learns here, worded to follow "nobody told us that".
  roles: List<Size>,
  needs: List<Size>,  // The earlier scenes whose facts this one relies on.
  minutes: Minutes,
  appeal: Appeal,
  staging: Staging = :acted,
}

pub type Play {
  pub readonly title: Text,
  pub readonly genre: Genre,
  pub readonly roles: List<Role>,
  pub readonly scenes: List<Scene>,
}
  claim @roles.size <= max_roles and @scenes.size > 0
  claim every scene in @scenes { scene.roles.all(role => role < @roles.size) }
  claim every at, scene in @scenes { scene.needs.all(need => need < at) }

pub fn Play.new(
  title: Str,
  genre: Genre,
  take roles: List<Role>,
  take scenes: List<Scene>,
) -> Play {
  if roles.size > max_roles or scenes.is_empty() { panic("a play is the wrong size") }
  for at, scene in scenes {
    if not scene.roles.all(role => role < roles.size) { panic("a scene has an unknown role") }
    if not scene.needs.all(need => need < at) { panic("a scene needs one that isn't earlier") }
  }

  Play { title, genre, roles, scenes }
}

// The scene at `scene` is played, but the one at `missing`, which it relies on, isn't.
pub data Hole { scene: Size, missing: Size }

// `after` is `before` with just these scenes staged this way, and nothing else changed.
pub spec fn is_revision(before: Play, after: Play, scenes: [Int], staging: Staging) -> Bool {
  after.title == before.title
    and after.genre == before.genre
    and after.roles == before.roles
    and after.scenes.size == before.scenes.size
    and every at, scene in before.scenes {
      after.scenes[at] == if scenes.has(at) { Scene { ..scene, staging } } else { scene }
    }
}

pub fn Play.set_staging(edit self, scene: Size, staging: Staging) {
  require scene < @scenes.size

  @scenes[scene].staging = staging
}

// Returns the positions of the scenes that will be played.
pub fn Play.kept_scenes(self) -> List<Size> {
  var kept = List<Size>()
  for at, scene in @scenes {
    if scene.staging is not :cut { kept.push(at) }
  }

  kept
}

pub fn Play.running_minutes(self) -> Int {
  kept = @scenes.filter(scene => scene.staging is not :cut)
  kept.sum(scene => Int(scene.minutes)) + blackout_minutes * max(kept.size - 1, 0)
}

pub fn Play.has_on_stage(self, role: Size, scene: Size) -> Bool {
  require scene < @scenes.size

  @scenes[scene].staging is not :cut and @scenes[scene].roles.has(role)
}

// This is 0 for a role whose scenes have all been cut.
pub fn Play.minutes_on_stage(self, role: Size) -> Int {
  @scenes.sum(scene => if scene.staging is not :cut and scene.roles.has(role) {
    scene.minutes
  } else {
    0
  })
}

// The scenes that are played in between, with a blackout before each, and one more after the last.
pub spec fn Play.time_offstage(self, earlier: Int, later: Int) -> Int {
  if not 0 <= earlier < later < @scenes.size { return 0 }
  between = @scenes[earlier + 1..later]
  between.sum(scene => if scene.staging is :cut { 0 } else { 2 + scene.minutes }) + 2
}

// Returns the time from the end of one scene to the start of a later one.
pub fn Play.minutes_between(self, earlier: Size, later: Size) -> Int {
  require earlier < later < @scenes.size
  claim result == @time_offstage(earlier, later)

  var minutes = blackout_minutes
  for scene in @scenes[earlier + 1..later] {
    if scene.staging is not :cut { minutes += scene.minutes + blackout_minutes }
  }

  minutes
}

pub spec fn is_hole(play: Play, scene: Int, missing: Int) -> Bool {
  0 <= missing < scene < play.scenes.size
    and play.scenes[missing].staging is :cut
    and play.scenes[scene].staging is not :cut
    and play.scenes[scene].needs.has(missing)
}

pub fn Play.holes(self) -> List<Hole> {
  claim every hole in result { is_hole(self, hole.scene, hole.missing) }
  claim every scene in 0..@scenes.size {
    every missing in 0..scene {
      if is_hole(self, scene, missing) { result.has(Hole { scene, missing }) }
    }
  }

  // A play that's performed as it was written has no holes.
  claim if @scenes.all(scene => scene.staging is not :cut) { result.is_empty() }

  var holes = List<Hole>()
  for at, scene in @scenes {
    if scene.staging is :cut { continue }
    for need in scene.needs {
      if @scenes[need].staging is :cut { holes.push(Hole { scene: at, missing: need }) }
    }
  }

  holes
}
