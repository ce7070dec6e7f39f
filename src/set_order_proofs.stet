// Why the order of the sets agrees with everyone's rows whenever any order does.
part of set_order

// Where a performer's last row is among the first `count`, or -1 if they have none.
spec fn last_row(rows: [Appearance], count: Int, performer: Text) -> Int {
  claim result == -1
    or (0 <= result < min(count, rows.size) and rows[result].performer == performer)
  claim if count <= rows.size {
    every at in result + 1..count { rows[at].performer != performer }
  }

  if not (0 < count <= rows.size) { return -1 }
  if rows[count - 1].performer == performer { return count - 1 }
  last_row(rows, count - 1, performer)
}

spec fn has_latest_sets(
  latest: Map<Text, Int>,
  names: [Text],
  rows: [Appearance],
  count: Int,
) -> Bool {
  every performer: Text {
    last = last_row(rows, count, performer)
    if latest.get(performer) is some(set) {
      last >= 0 and names.get(set) == rows[last].set
    } else {
      last == -1
    }
  }
}

spec fn joins(link: Link, names: [Text], above: Appearance, row: Appearance) -> Bool {
  names.get(link.from) == above.set and names.get(link.to) == row.set
}

// The link joins this row to its performer's row before, and is none if there isn't one.
spec fn leads_to_row(link: Link?, names: [Text], rows: [Appearance], at: Int) -> Bool {
  above = last_row(rows, at, rows[at].performer)
  if link is some(known) {
    above >= 0 and joins(known, names, rows[above], rows[at])
  } else {
    above == -1
  }
}

// The link leads from one of a performer's rows to a later one.
spec fn is_from_rows(link: Link, names: [Text], rows: [Appearance]) -> Bool {
  any at, row in rows {
    any above in 0..at {
      rows[above].performer == row.performer and joins(link, names, rows[above], row)
    }
  }
}

// A link leads to this row from its performer's row before, if there is one.
spec fn has_link_for(links: Set<Link>, names: [Text], rows: [Appearance], at: Int) -> Bool {
  above = last_row(rows, at, rows[at].performer)
  above == -1 or any link in links { joins(link, names, rows[above], rows[at]) }
}

spec fn follows_links(order: [Int], links: Set<Link>) -> Bool {
  every at, set in order {
    every link in links {
      if link.to == set { order[..at].has(link.from) }
    }
  }
}

// Each of these sets has a link from one of them, so none can go first.
spec fn is_circular(count: Int, links: Set<Link>, stuck: [Int]) -> Bool {
  stuck.size > 0 and every to in stuck {
    0 <= to < count and any from in stuck { links.has(Link { from, to }) }
  }
}

// A set is taken or ready, and just once, exactly when it waits for nothing.
spec fn is_queued(order: [Int], ready: [Int], waits_for: [Set<Int>]) -> Bool {
  every set: Int {
    is_free = 0 <= set < waits_for.size and waits_for[set].is_empty()
    order.count_of(set) + ready.count_of(set) == if is_free { 1 } else { 0 }
  }
}

// A set only waits for those that link to it, and is among their followers.
spec fn are_followers(followers: [List<Int>], waits_for: [Set<Int>], links: Set<Link>) -> Bool {
  followers.size == waits_for.size and every to, awaited in waits_for {
    every from in awaited {
      0 <= from < followers.size and followers[from].has(to) and links.has(Link { from, to })
    }
  }
}

spec fn is_taken_or_awaited(order: [Int], waits_for: [Set<Int>], links: Set<Link>) -> Bool {
  every link in links {
    if 0 <= link.to < waits_for.size { order.has(link.from) or waits_for[link.to].has(link.from) }
  }
}

// Once nothing is ready, every set that's left waits for another that's left.
proof fn untaken_are_circular(
  order: [Int],
  followers: [List<Int>],
  waits_for: [Set<Int>],
  links: Set<Link>,
) {
  require is_queued(order, [], waits_for), are_followers(followers, waits_for, links)
  require every awaited in waits_for {
    every from in awaited { not order.has(from) }
  }

  claim order.all_distinct(set => set)
  claim if order.size == waits_for.size {
    every set: Int { order.has(set) == (0 <= set < waits_for.size) }
  }

  claim if order.size != waits_for.size {
    any stuck: List<Int> { is_circular(waits_for.size, links, stuck) }
  }

  count = waits_for.size
  prove order.all_distinct(set => set)
  prove every set: Int {
    order.has(set) == (0 <= set < count and waits_for[set].is_empty())
  }

  pigeonhole_in_range(order, set => set, 0, count)
  if order.size != count {
    all = range_list(0, count)
    stuck = all.filter(set => not order.has(set))
    prove every set in 0..count { all[set] == set and (order.has(set) or stuck.has(set)) }
    if stuck.size == 0 { pigeonhole(all, set => set, order) }
    prove stuck.size > 0
    prove every to in stuck {
      0 <= to < count and any from in stuck { links.has(Link { from, to }) }
    } by {
      prove 0 <= to < count and not waits_for[to].is_empty()
      from = waits_for[to].keys()[0]
      prove waits_for[to].has(from) and stuck.has(from)
    }

    prove is_circular(count, links, stuck)
  }
}

// Whichever set of a circle an order puts first, someone has a row for it after one for another.
proof fn no_order_agrees(names: [Text], rows: [Appearance], links: Set<Link>, other: [Text]) {
  require every link in links { is_from_rows(link, names, rows) }
  require any stuck: List<Int> { is_circular(names.size, links, stuck) }

  claim not agrees(other, rows)

  if agrees(other, rows) {
    prove every stuck: List<Int> { not is_circular(names.size, links, stuck) } by {
      none_stuck_before(names, links, other, stuck, other.size + 1)
    }
  }
}

spec fn goes_forward(link: Link, names: [Text], order: [Text]) -> Bool {
  if names.get(link.from) is some(from) and names.get(link.to) is some(to) {
    place(order, from) < place(order, to)
  }
}

proof fn none_stuck_before(
  names: [Text],
  links: Set<Link>,
  order: [Text],
  stuck: [Int],
  limit: Int,
) {
  require every link in links { goes_forward(link, names, order) }

  claim if is_circular(names.size, links, stuck) {
    every set in stuck { place(order, names[set]) >= limit }
  }

  if limit > 0 { none_stuck_before(names, links, order, stuck, limit - 1) }
}

proof fn order_agrees(
  names: [Text],
  rows: [Appearance],
  links: Set<Link>,
  order: [Int],
  named: [Text],
) {
  require names.all_distinct(name => name), order.all_distinct(set => set)
  require every set: Int { order.has(set) == (0 <= set < names.size) }
  require named.size == order.size, every at, set in order { names.get(set) == named[at] }
  require follows_links(order, links)
  require every at in 0..rows.size { has_link_for(links, names, rows, at) }

  claim agrees(named, rows)

  prove every link in links { goes_forward(link, names, named) } by {
    if 0 <= link.to < names.size { prove order.has(link.to) }
  }

  first_rows_agree(named, rows, rows.size)
}

// If each row comes after its performer's row before, it comes after all their earlier ones.
proof fn first_rows_agree(order: [Text], rows: [Appearance], count: Int) {
  require 0 <= count <= rows.size
  require every at, row in rows {
    above = last_row(rows, at, row.performer)
    above == -1 or place(order, rows[above].set) < place(order, row.set)
  }

  claim every at in 0..count {
    every above in 0..at {
      if rows[above].performer == rows[at].performer {
        place(order, rows[above].set) < place(order, rows[at].set)
      }
    }
  }

  if count > 0 { first_rows_agree(order, rows, count - 1) }
}
