import random
import ./field { Steps, ticks_per_step }
import ./helpers { grid_of }
import ./legacy { Level }
import ./rank_model { Marks, Model, has_equal_gaps }

// Where each set's marchers are sent from side to side, when rounding to whole steps.
fn xs_by_set(rows: Str) -> List<Text> {
  pages = new_edition(grid_of(:college, 1), Drill.read("set,performer,x,y,rank\n{rows}"))
  pages.map(page => "{page.entries.map(entry => entry.spot.x / ticks_per_step)}")
}

fn rank_in(set: Int) -> Text {
  "{set},A,1.4,0,r\n{set},B,3.5,0,r\n{set},C,5.6,0,r\n{set},D,7.7,0,r"
}

test "a marcher who holds after a rank breaks up stays put, and one who arrives there is rounded anew" {
  expect xs_by_set("{rank_in(1)}\n2,A,1.4,0,\n3,A,1.4,0,\n4,B,1.4,0,")
    == ["[2, 4, 6, 8]", "[2]", "[2]", "[1]"]
}

test "a rank forms around a marcher who holds" {
  expect xs_by_set("1,A,1.4,0,\n{rank_in(2)}") == ["[1]", "[1, 3, 5, 7]"]
}

test "a rank is given up before anyone who holds is moved" {
  expect xs_by_set("1,A,1.4,0,\n1,D,7.7,0,\n{rank_in(2)}") == ["[1, 8]", "[1, 4, 6, 8]"]
}

// Three sets of ranks that run any way. They're packed into a few marks, at midfield or a yard line
// and at a landmark or halfway between two, so that they often share a coordinate and conflict.
// Some of each set's marchers are already in place in the set before.
fn tangled_drill(edit rng: random.Rng, level: Level, fraction: Steps) -> Drill {
  tenth = fraction.units / 10
  landmarks = Model(:deep, level, fraction).landmarks
  line = rng.below(7)
  middle_y = (landmarks[line / 2] + landmarks[(line + 1) / 2]) / 2 / 18 / tenth * tenth
  middle_x = rng.below(3) * 4_000_000

  var sets: List<Text> = ["", "", ""]
  for set in 0..3 {
    for rank in 0..2 + rng.below(3) {
      (x, y) = (rng.below(21) - 15, rng.below(21) - 15)
      (dx, dy) = (rng.below(9), rng.below(9))
      side = if rng.below(2) == 0 { -1 } else { 1 }
      for at in 0..3 + rng.below(4) {
        place_x = Steps.units(side * (middle_x + (x + at * dx) * tenth))
        place_y = Steps.units(middle_y + (y + at * dy) * tenth)
        row = "P{set}-{rank}-{at},{place_x},{place_y}"
        sets[set].add("{set},{row},{rank}\n")
        if set > 0 and rng.below(6) == 0 { sets[set - 1].add("{set - 1},{row},\n") }
      }
    }
  }

  Drill.read("set,performer,x,y,rank\n{sets.join("")}")
}

test "the ranks that come out even are those that a full search picks, around whoever holds" {
  level = each(Level.all)
  fraction: Steps = each(1, 0.5, 0.25, 0.125, 0.1)
  var rng = random.new(u64(Int(level) + fraction.units)), lost_to_holds = 0, lost_to_ranks = 0
  for _ in 0..60 {
    drill = tangled_drill(edit rng, level, fraction)
    pages = new_edition(grid_of(level, fraction), drill)
    for at, set in drill.sets {
      for axis in Axis.all {
        model = Model(axis, level, fraction)
        var held: Marks = Map()
        if at > 0 {
          for entry in pages[at - 1].entries {
            if set.marchers.has(entry.marcher) {
              model.send(edit held, entry.marcher.position.along(axis), entry.spot.along(axis))
            }
          }
        }

        ranks = set.ranks.map(rank => rank.members.map(member => member.position.along(axis)))
        is_even = set.ranks.map(rank => {
          has_equal_gaps(
            rank.members.map(member => pages[at].entries[member.index].spot.along(axis))
          )
        })

        expect is_even == model.evened(ranks, held)

        for index, rank in ranks {
          if is_even[index] or not model.can_all_be_even([rank], Map()) { continue }
          if model.can_all_be_even([rank], held) { lost_to_ranks += 1 } else { lost_to_holds += 1 }
        }
      }
    }
  }

  // The drills are tangled enough to try the order of priority.
  expect lost_to_holds >= 10 and lost_to_ranks >= 10
}
