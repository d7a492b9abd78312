// The step limits that tests share.

// For a test that needs some limit, and isn't about which. It's over the 442 steps that can solve
// any world, so no failure is passed over and nothing is searched for. It's also low enough that
// the plain interpreter is quick, and that many programs run out. test/run.sh has the same number,
// and test/plain_counts.txt has counts that depend on it.
pub const modest_steps: u32 = 500

// Too few steps to solve most worlds. It's so few that `quickest.fewest_steps` can try every way.
pub type TightLimit = u32 where 1 <= it <= 12
