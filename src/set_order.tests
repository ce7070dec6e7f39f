import random
import ./drill { Drill }
import ./helpers { drawn_rows }

// Every order of the names. Of two orders, the first has the earlier name where they part.
fn orders_of(names: [Text]) -> List<List<Text>> {
  if names.is_empty() { return [[]] }
  names.flat_map(first => {
    orders_of(names.filter(name => name != first)).map(rest => [copy first] + rest)
  })
}

test "the sets take the earliest order that agrees with everyone, or else go as first named" {
  var rng = random.new(1), reordered = 0, with_a_choice = 0, with_no_order = 0
  for _ in 0..2000 {
    rows = drawn_rows(edit rng)
    if rows.is_empty() { continue }

    first_named = Set.of(rows.map(row => row.0)).keys()
    own_rows = rows.group_by(row => row.1).map((_, own) => own.map(row => row.0))
    agreeing = orders_of(first_named).filter(order => {
      own_rows.all(own => order.filter(set => own.has(set)) == own)
    })

    lines = rows.map(((set, performer)) => "{set},{performer},0,0\n")
    drill = Drill.read("set,performer,x,y\n{lines.join("")}")
    order = drill.sets.map(set => set.name)
    expect order == (agreeing.first() else first_named)
    expect drill.performers == Set.of(rows.map(row => row.1)).keys()

    if order != first_named { reordered += 1 }
    if order != first_named and agreeing.size > 1 { with_a_choice += 1 }
    if agreeing.is_empty() { with_no_order += 1 }
  }

  expect reordered >= 100 and with_a_choice >= 100 and with_no_order >= 100
}
