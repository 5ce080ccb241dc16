// Tests finding the build that a change started from.
import ../samples { add_builds, anchored, exactly, recorded }

fn Series.base_among(self, names: [Name]) -> Base? { @base(Set.of(names)) }

test "the base is the first named build that has timings, or the latest if none is named" {
  history = anchored([1010, 990])
  expect history.base_among([])?.name == "b7"
  expect history.base_among(["gone", "b2", "b6"])?.name == "b2"
  expect history.base_among(["b6", "b2", "b6"])?.name == "b6"
  expect history.base_among(["gone", "b8"]) is none
}

test "a base has the reference that was in force once it was recorded, or else the first" {
  var history = anchored(List.filled(6, 800) + List.filled(3, 900))
  history.accept("checks bounds")
  add_builds(edit history, [900])
  references = history.builds.map(build => {
    history.base_among([build.name])?.yardsticks.usual.reference else 0
  })

  expect references == List.filled(9, 1_000_000) + List.filled(4, 800_000) + List.filled(2, 900_000)
}

test "an old base has its reruns, and today's noise" {
  var history =
    recorded(List.filled(5, exactly(1000)) + List.filled(9, [900_001, 1_000_000, 1_100_000]))
  history.record("b2", [1_100_000, 1_200_000, 1_300_000, 1_400_000])
  base = history.base_among(["b2"]) else panic("it was recorded")
  expect (base.median, base.highest_median) == (1_100_000, 1_200_000)
  expect history.noise > 0 and base.yardsticks == history.yardsticks()
}
