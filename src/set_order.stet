// Works out the order of a drill's sets from the order of each performer's rows.

// A row of the file puts a performer in a set.
pub data Appearance { set: Text, performer: Text }

// The sets' names, in an order that agrees with every performer's rows. Where several could come
// next, it's the one that's named first. If no order agrees, they all go as first named.
pub fn set_order(rows: [Appearance]) -> List<Text> {
  // No set is lost or repeated.
  claim result.all_distinct(name => name)
  claim every name: Text {
    result.has(name) == any row in rows { row.set == name }
  }

  names = Set.of(rows.map(row => row.set)).keys()
  prove every row in rows { names.has(row.set) }
  order = linked_order(names.size, links_of(names, rows)) else return names
  named = order.map(number => names[number])
  prove every number, name in names { order.has(number) and named.has(name) }
  named
}

// Someone goes straight from one set to another. Sets are numbered as they're first named.
data Link { from: Int, to: Int }

fn links_of(names: [Text], rows: [Appearance]) -> Set<Link> {
  var numbers = Map<Text, Int>()
  for number, name in names { numbers[name] = number }

  var links = Set<Link>(), latest = Map<Text, Int>()
  for row in rows {
    to = numbers[row.set]
    if latest.get(row.performer) is some(from) { links.add(Link { from, to }) }
    latest[row.performer] = to
  }

  links
}

// Takes the lowest set that has no link from an untaken one, until all are taken. Returns none if
// the links go round in a circle.
fn linked_order(count: Size, links: Set<Link>) -> List<Int>? {
  claim if result is some(order) { order.all_distinct(set => set) }
  claim if result is some(order) {
    every set: Int { order.has(set) == (0 <= set < count) }
  }

  var followers = List.filled(count, Set<Int>()), waits_for = List.filled(count, Set<Int>())
  for link in links {
    followers[link.from].add(link.to)
    waits_for[link.to].add(link.from)
  }

  var ready = Heap<Int>(), order = List<Int>()
  for set in 0..count {
    invariant ready.items().all_distinct(each => each)
    invariant every each in ready.items() { 0 <= each < set and waits_for[each].is_empty() }

    if waits_for[set].is_empty() { ready.push(set, (a, b) => a < b) }
  }

  while ready.pop((a, b) => a < b) is some(set) {
    invariant is_queued(order, ready.items(), waits_for)

    order.push(set)
    for follower in followers[set] {
      invariant is_queued(order, ready.items(), waits_for)

      if waits_for[follower].swap_remove(set) and waits_for[follower].is_empty() {
        ready.push(follower, (a, b) => a < b)
      }
    }
  }

  proof pigeonhole_in_range(order, set => set, 0, count)
  if order.size == count { order } else { none }
}

spec fn is_queued(order: [Int], ready: [Int], waits_for: [Set<Int>]) -> Bool {
  every set: Int {
    order.count_of(set) + ready.count_of(set)
      <= if 0 <= set < waits_for.size and waits_for[set].is_empty() { 1 } else { 0 }
  }
}
