// Works out the order of a drill's sets from the order of each performer's rows.
part set_order_proofs

// A row of the file puts a performer in a set.
pub data Appearance { set: Text, performer: Text }

spec fn place(order: [Text], set: Text) -> Int { order.find(set) else order.size }

// Of any two of a performer's rows, the one that's higher in the file has the earlier set.
pub spec fn agrees(order: [Text], rows: [Appearance]) -> Bool {
  every at, row in rows {
    every above in 0..at {
      if rows[above].performer == row.performer {
        place(order, rows[above].set) < place(order, row.set)
      }
    }
  }
}

// Returns the sets' names in the show's order. Where several could come next, it's the one that's
// named first.
pub fn set_order(rows: [Appearance]) -> List<Text> {
  // No set is lost or repeated.
  claim result.all_distinct(name => name)
  claim every name: Text {
    result.has(name) == any row in rows { row.set == name }
  }

  // If any order agrees with everyone, this one does. Otherwise the sets go as first named.
  claim agrees(result, rows) or every other: List<Text> { not agrees(other, rows) }
  claim agrees(result, rows) or result == Set.of(rows.map(row => row.set)).keys()

  names = Set.of(rows.map(row => row.set)).keys()
  links = links_of(names, rows)
  order = linked_order(names.size, links) else {
    prove every other: List<Text> { not agrees(other, rows) } by {
      no_order_agrees(names, rows, links, other)
    }

    return names
  }

  named = order.map(number => names[number])
  prove every number, name in names { order.has(number) and named.has(name) }
  proof order_agrees(names, rows, links, order, named)
  named
}

// A performer's row is for `set`, which the show puts before the set of their previous row.
pub data Reversal { performer: Text, previous: Text, set: Text }

// Returns the one that's highest in the file. `order` has the sets of all the rows.
pub fn first_reversal(order: [Text], rows: [Appearance]) -> Reversal? {
  proved require order.all_distinct(name => name), rows.all_distinct(row => row)

  // There's one exactly when someone's sets don't go as the file has them.
  claim (result is none) == agrees(order, rows)

  for at, link in links_by_row(order, rows) {
    if link is some(Link { from, to }) and to < from {
      return Reversal { performer: rows[at].performer, previous: order[from], set: order[to] }
    }
  }

  proof first_rows_agree(order, rows, rows.size)
  none
}

// Someone goes straight from one set to another. Sets go by their places in a list of names.
data Link { from: Int, to: Int }

// For each row, the link from its performer's previous row, or none if it's their first.
fn links_by_row(names: [Text], rows: [Appearance]) -> List<Link?> {
  claim result.size == rows.size
    and every at, link in result { leads_to_row(link, names, rows, at) }

  var numbers = Map<Text, Int>()
  for number, name in names {
    invariant every known, its_number in numbers { names.get(its_number) == known }

    numbers[name] = number
  }

  var links = List<Link?>(), latest = Map<Text, Int>()
  for at, row in rows {
    invariant links.size == at
      and every done, link in links { leads_to_row(link, names, rows, done) }
    invariant has_latest_sets(latest, names, rows, at)

    to = numbers[row.set]
    links.push(latest.get(row.performer).map(from => Link { from, to }))
    latest[row.performer] = to
  }

  links
}

fn links_of(names: [Text], rows: [Appearance]) -> Set<Link> {
  claim every link in result { is_from_rows(link, names, rows) }
  claim every at in 0..rows.size { has_link_for(result, names, rows, at) }

  Set.of(links_by_row(names, rows).filter_map(link => link))
}

// Takes the lowest set that has no link from an untaken one, until all are taken. Returns none if
// the links go round in a circle.
fn linked_order(count: Size, links: Set<Link>) -> List<Int>? {
  claim if result is some(order) { order.all_distinct(set => set) }
  claim if result is some(order) {
    every set: Int { order.has(set) == (0 <= set < count) }
  }

  claim if result is some(order) { follows_links(order, links) }
  claim if result is none {
    any stuck: List<Int> { is_circular(count, links, stuck) }
  }

  var followers = List.filled(count, List<Int>()), waits_for = List.filled(count, Set<Int>())
  for link in links {
    invariant every to in 0..count {
      every from: Int {
        waits_for[to].has(from)
          == (links.has(Link { from, to }) and not _rest.has(Link { from, to }))
      }
    }

    invariant are_followers(followers, waits_for, links)

    followers[link.from].push(link.to)
    waits_for[link.to].add(link.from)
  }

  var ready = Heap<Int>(), order = List<Int>()
  for set in 0..count {
    invariant is_queued(order, ready.items(), waits_for[..set])

    if waits_for[set].is_empty() { ready.push(set, (a, b) => a < b) }
  }

  while ready.pop((a, b) => a < b) is some(set) {
    invariant is_queued(order, ready.items(), waits_for) and follows_links(order, links)
    invariant are_followers(followers, waits_for, links)
      and is_taken_or_awaited(order, waits_for, links)
    invariant every awaited in waits_for {
      every from in awaited { not order.has(from) }
    }

    prove 0 <= set < count and waits_for[set].is_empty() and not order.has(set)
    order.push(set)
    for done, follower in followers[set] {
      invariant is_queued(order, ready.items(), waits_for)
      invariant are_followers(followers, waits_for, links)
        and is_taken_or_awaited(order, waits_for, links)
      invariant every to, awaited in waits_for {
        every from in awaited {
          not order.has(from) or (from == set and not followers[set][..done].has(to))
        }
      }

      if waits_for[follower].swap_remove(set) and waits_for[follower].is_empty() {
        ready.push(follower, (a, b) => a < b)
      }
    }
  }

  prove ready.items().size == 0
  proof untaken_are_circular(order, followers, waits_for, links)
  if order.size == count { order } else { none }
}
