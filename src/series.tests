// Each part's tests are beside it in series/. Seeded trials are in series/trials.tests.

// Each reference's level, in nanoseconds.
fn Series.levels(self) -> List<Int> { @references.map(reference => reference.level / 1000) }
