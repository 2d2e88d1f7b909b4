// A larva grows by one for each stone that it binds into a new word, and molts as it goes. The
// stages between molts are called instars.

pub const full_growth = 48

pub table Instar | begins_at: Int | length: Int | title: Str {
  first          | 0              | 3           | "First instar"
  second         | 3              | 4           | "Second instar"
  third          | 10             | 5           | "Third instar"
  fourth         | 20             | 6           | "Fourth instar"
  fifth          | 33             | 7           | "Fifth instar"
}

pub fn instar_at(growth: Int) -> Instar {
  // What's legal depends on this. The shortest word starts at 3 letters, and each molt adds one.
  claim result.length == 3 + [3, 10, 20, 33].count(molt => molt <= growth)

  Instar.all.last_where(instar => instar.begins_at <= growth) else :first
}

expect [0, 2, 3, 9, 10, 19, 20, 32, 33, 99].map(growth => instar_at(growth).length)
  == [3, 3, 4, 4, 5, 5, 6, 6, 7, 7]
