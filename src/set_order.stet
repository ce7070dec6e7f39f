// Works out the order of a drill's sets from the order of each performer's rows.

// A row of the file puts a performer in a set.
pub data Appearance { set: Text, performer: Text }

// The sets' names, in an order that agrees with every performer's rows. Where several could come
// next, it's the one that's named first. If no order agrees, they all go as first named.
pub fn set_order(rows: [Appearance]) -> List<Text> {
  names = Set.of(rows.map(row => row.set)).keys()
  order = linked_order(names.size, links_of(names, rows)) else return names
  order.map(number => names[number])
}

// Someone goes straight from one set to another. Sets are numbered as they're first named.
data Link { from: Int, to: Int }

fn links_of(names: [Text], rows: [Appearance]) -> Set<Link> {
  var numbers = Map<Text, Int>()
  for number, name in names { numbers[name] = number }

  var links = Set<Link>(), latest = Map<Text, Int>()
  for row in rows {
    to = numbers[row.set]
    if latest.get(row.performer) is some(from) { links.add(Link { from, to }) }
    latest[row.performer] = to
  }

  links
}

// Takes the lowest set that has no link from an untaken one, until all are taken. Returns none if
// the links go round in a circle.
fn linked_order(count: Size, links: Set<Link>) -> List<Int>? {
  var followers = List.filled(count, List<Int>()), waits_for = List.filled(count, Set<Int>())
  for link in links {
    followers[link.from].push(link.to)
    waits_for[link.to].add(link.from)
  }

  var ready = Heap<Int>(), order = List<Int>()
  for set in 0..count {
    if waits_for[set].is_empty() { ready.push(set, (a, b) => a < b) }
  }

  while ready.pop((a, b) => a < b) is some(set) {
    order.push(set)
    for follower in followers[set] {
      _ = waits_for[follower].swap_remove(set)
      if waits_for[follower].is_empty() { ready.push(follower, (a, b) => a < b) }
    }
  }

  if order.size == count { order } else { none }
}
