// The history of one benchmark on one machine. This file has the types that are saved, and the
// parts in series/ have what's done with them.
part series/builds, series/judging, series/base
part series/recording, series/replacing, series/accepting, series/ceilings
part specs/series, specs/strays
part proofs/series, proofs/strays, proofs/stray_lemmas, proofs/replacing

import json { Json }
import unicode
import ./judge {
  Finding, Yardstick, Yardsticks, is_half_fast, is_mostly_slow, is_surely_fast, is_surely_slow,
  reference_builds,
}
import ./name { Name }
import ./noise { Learned, Noise }
import ./onset { Shape }
import ./rank
import ./run { Run }
import ./timing { Timing }

// A build keeps its runs apart, so that one that's sent again can be recognized.
pub data Build { name: Name, first_run: Run, reruns: List<Run> = [] }

// A slowdown, and the range of builds that it came from. It has no range if it's only there because
// the reference was kept from older timings.
pub data Slowdown { level: Timing, shape: Shape?, first_build: Name?, last_build: Name? }
  where (shape is none) == (first_build is none) and (shape is none) == (last_build is none)

// A saved reason may be unreadable, since earlier versions took any that wasn't blank.
pub type Reason = Text where not unicode.trim(it).is_empty(), "can't be blank"

pub data Acceptance { reason: Reason, slowdown: Slowdown }

pub type Cause = first | improved | accepted(Acceptance)

// `builds_seen` is how many builds there were when it was set. Only later ones vote against it.
pub data Reference {
  level: Timing,
  builds_seen: Size,
  cause: Cause,
  ceiling: Timing? = none,  // The most that `level` could be if one timing were different.
}

// A reference that was saved before there were ceilings is its own.
fn Reference.highest(self) -> Timing { max(@level, @ceiling else @level) }

pub type Series {
  pub readonly builds: List<Build> = [],
  pub readonly references: List<Reference> = [],  // The last one is in force.
  noise: Noise = 0,
  noise_ceiling: Noise = 0,  // The most that `noise` could be if one timing were different.
}
  // Wherever the reference got slower, there's an acceptance, and so a reason.
  claim every at in 1..@references.size {
    @references[at].level < @references[at - 1].level or @references[at].cause is :accepted(_)
  }
  claim @references.is_empty() == (@builds.size < reference_builds)
  claim every reference in @references { reference_builds <= reference.builds_seen <= @builds.size }

pub Series is Json

pub fn Series.new() -> Series { Series {} }

// Recording never repeats a build, but a history file that was merged or edited may.
pub fn Series.repeated_build(self) -> Name? {
  claim (result is none) == @has_each_build_once()

  var seen = Set<Str>()
  for at, build in @builds {
    invariant every name: Text {
      seen.has(name) == @builds[..at].any(each => each.name == name)
    }

    if not seen.add(build.name) { return build.name }
  }

  none
}
