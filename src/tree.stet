// Every way that the betting can go, laid out once at build time. A *turn* is a history of moves
// after which somebody has to move again. It doesn't depend on the cards.
import ./brim { Betting, Ending, Move }

pub const turn_count = 186
pub type TurnId = Int where 0 <= it < turn_count

pub type Next = turn(TurnId) | ends(Ending) | illegal

// `next` has where each move leads, in the order of `Move.all`.
pub data Turn { betting: Betting, next: [Next; 3] }

pub const opening: TurnId = 0

// A turn always comes before those that it leads to, so a plain loop can walk the tree either way.
pub const turns: [Turn; turn_count] = lay_out()

fn lay_out() -> [Turn; turn_count] {
  var found = List<Turn>()
  _ = add_turn(edit found, Betting.new())
  if found.size != turn_count { panic("these rules need a turn_count of {found.size}") }
  var all = [found[opening]; turn_count]
  for id, turn in found { all[id] = turn }
  all
}

fn add_turn(edit found: List<Turn>, betting: Betting) -> TurnId {
  id = TurnId.of(found.size) else panic("these rules need a larger turn_count")
  found.push(Turn { betting, next: [Next.illegal; 3] })
  for move in Move.all {
    if not betting.allows(move) { continue }
    next: Next = match betting.after(move) {
      :goes_on(later) => :turn(add_turn(edit found, later))
      :ends(ending) => :ends(ending)
    }

    found[id].next[Int(move)] = next
  }

  id
}
