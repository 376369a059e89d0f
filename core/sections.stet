// Saves three lists as one, with a divider between each two. If the later two are empty, it's just
// the first. So a domain that has no exclusions is saved as it was before there were any.

pub fn join<T: Copy + Owned + Equal>(first: [T], second: [T], third: [T], divider: T) -> List<T> {
  claim if not first.has(divider) and not second.has(divider) {
    split(result, divider) is some(parts)
      and parts.0 == first
      and parts.1 == second
      and parts.2 == third
  }

  var all = copy first
  if second.is_empty() and third.is_empty() { return all }
  all.push(divider)
  all.extend(second)
  all.push(divider)
  all.extend(third)
  all
}

// Undoes `join`. Returns none if there's only one divider.
pub fn split<T: Copy + Owned + Equal>(all: [T], divider: T) -> ([T], [T], [T])? {
  first_end = all.find(divider) else return (all, all[..0], all[..0])
  rest = all[first_end + 1..]
  second_end = try rest.find(divider)
  (all[..first_end], rest[..second_end], rest[second_end + 1..])
}
