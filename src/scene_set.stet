// Sets of scenes. Scene n is bit n, so a set is also its own position in a table of all sets.

// Planning visits every set of scenes, so each scene doubles its time and memory.
pub const max_scenes = 20

pub type SceneId = Int where 0 <= it < max_scenes
pub type SceneCount = Int where 0 <= it <= max_scenes

pub data SceneSet { bits: u32 }

// Returns how many different sets can be made from this many scenes.
pub fn set_count(scenes: SceneCount) -> Int { 1 << scenes }

pub fn SceneSet.first(count: SceneCount) -> SceneSet {
  claim every scene in 0..max_scenes { result.has(scene) == (scene < count) }
  claim result.bits < set_count(count)

  SceneSet { bits: u32(set_count(count) - 1) }
}

pub fn SceneSet.has(self, scene: SceneId) -> Bool { (@bits >> scene) & 1 == 1 }

pub fn SceneSet.is_empty(self) -> Bool {
  claim if @bits < set_count(max_scenes) {
    result == every scene in 0..max_scenes { not @has(scene) }
  }

  @bits == 0
}

pub fn SceneSet.without(self, scene: SceneId) -> SceneSet {
  claim every other in 0..max_scenes { result.has(other) == (@has(other) and other != scene) }
  claim result.bits <= @bits

  SceneSet { bits: @bits & ~(u32(1) << scene) }
}

pub fn SceneSet.difference(self, other: SceneSet) -> SceneSet {
  claim every scene in 0..max_scenes { result.has(scene) == (@has(scene) and not other.has(scene)) }

  SceneSet { bits: @bits & ~other.bits }
}

// The scenes that are left after a day on which this scene, or none, is shot.
pub fn SceneSet.after(self, choice: SceneId?) -> SceneSet {
  // **Never twice.** The scene that's shot is no longer left, and no other is dropped or put back.
  claim every scene in 0..max_scenes { result.has(scene) == (@has(scene) and choice != scene) }

  if choice is some(scene) { @without(scene) } else { self }
}

pub fn SceneSet.list(self) -> List<SceneId> {
  var scenes = List<SceneId>()
  for scene in 0..max_scenes {
    if @has(scene) { scenes.push(scene) }
  }

  scenes
}

expect SceneSet.first(4).without(1).without(1).list() == [0, 2, 3]
expect SceneSet.first(1).without(0).is_empty()
expect SceneSet.first(max_scenes).list().size == max_scenes
expect SceneSet.first(3).difference(SceneSet.first(4).without(1)).list() == [1]
