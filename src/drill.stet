// A drill: where each performer stands in each set, as read from a CSV file.
import ./drill_file { DrillFile, Row }
import ./field { Point }
import ./rank { Member, Rank }
import ./set_order { agrees, set_order }
import ./slips { Slip, find_slips }
import ./timing { Timing }

pub data Marcher { performer: Text, position: Point }

// One of the drill's sets.
pub data Formation { name: Text, marchers: List<Marcher>, ranks: List<Rank> }

// The sets are in the show's order, and the performers in that in which the file first names them.
pub type Drill {
  pub readonly sets: List<Formation>,
  pub readonly performers: List<Text>,
  pub readonly timing: Timing?,    // This is none if no row gives counts.
  pub readonly slips: List<Slip>,  // These are in the order of their warnings.
}
  claim @performers.all_distinct(performer => performer)
  claim @sets.all_distinct(set => set.name)
  claim if @timing is some(timing) { timing.counts.size == @sets.size }

  // Nobody is in a set twice, and nobody is left off the list that sheets are printed from.
  claim every set in @sets { set.marchers.all_distinct(marcher => marcher.performer) }
  claim every set in @sets {
    every marcher in set.marchers { @performers.has(marcher.performer) }
  }

  // A rank's members are marchers of its set, where they stand.
  claim every set in @sets {
    every rank in set.ranks { are_among(rank.members, set.marchers) }
  }

spec fn are_among(members: [Member], marchers: [Marcher]) -> Bool {
  every member in members {
    member.index < marchers.size and marchers[member.index].position == member.position
  }
}

pub fn Drill.read(text: Str) -> Drill {
  claim if succeeds {
    any set_order(_) returned names { result.sets.map(set => set.name) == names }
  }

  // The order is warned of exactly when it goes against someone's rows.
  claim if succeeds {
    any set_order(rows) returned names {
      agrees(names, rows) == every slip in result.slips { slip is not :out_of_order(_) }
    }
  }

  file = DrillFile.read(text)
  order = set_order(file.appearances)
  sets = order.map(name => formation_of(name, file.sets[name]))

  // Without this step, the proof that nobody is left off the list takes a long search.
  prove every at, set in sets {
    every index, marcher in set.marchers {
      marcher.performer == file.sets[order[at]][index].performer
        and file.performers.has(marcher.performer)
    }
  }

  timing: Timing? = if file.counts.is_empty() { none } else { Timing(order, file.counts) }
  slips = find_slips(file, sets)
  Drill { sets, performers: file.performers.keys(), timing, slips }
}

fn formation_of(name: Str, rows: [Row]) -> Formation {
  claim every rank in result.ranks { are_among(rank.members, result.marchers) }
  claim result.name == name and result.marchers.size == rows.size
  claim every index, row in rows {
    result.marchers[index] == Marcher { performer: row.performer, position: row.position }
  }

  var marchers = List<Marcher>(), ranks = Map<Text, List<Member>>()
  for index, row in rows {
    invariant marchers.size == index
    invariant every _, members in ranks { are_among(members, marchers) }

    position = row.position
    marchers.push(Marcher { performer: row.performer, position })
    for rank in row.ranks {
      invariant every _, members in ranks { are_among(members, marchers) }

      ranks.get_or_insert(rank, []).push(Member { index, position })
    }
  }

  Formation { name, marchers, ranks: ranks.map((rank, members) => Rank(rank, members)) }
}
