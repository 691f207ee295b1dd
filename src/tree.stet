// Every way that the betting can go, laid out once at build time. A *turn* is a history of moves
// after which somebody has to move again. It doesn't depend on the cards.
import ./brim { Betting, Ending, Move }
import ./spots { MoveNumber }

pub const turn_count = 186
pub type TurnId = Int where 0 <= it < turn_count

pub type Next = turn(TurnId) | ends(Ending) | illegal

// `next` has where each move leads, in the order of `Move.all`.
pub data Turn { betting: Betting, next: [Next; 3] }

pub const opening: TurnId = 0

// A turn always comes before those that it leads to, so one loop can walk the tree either way.
pub const turns: [Turn; turn_count] = lay_out()

fn lay_out() -> [Turn; turn_count] {
  var found = List<Turn>()
  _ = add_turn(edit found, Betting.new())
  if found.size != turn_count { panic("these rules need a turn_count of {found.size}") }
  var all = [found[opening]; turn_count]
  for id, turn in found { all[id] = turn }
  all
}

fn add_turn(edit found: List<Turn>, betting: Betting) -> TurnId {
  id = TurnId.of(found.size) else panic("these rules need a larger turn_count")
  found.push(Turn { betting, next: [Next.illegal; 3] })
  for move in Move.all {
    if not betting.allows(move) { continue }
    next: Next = match betting.after(move) {
      :goes_on(later) => :turn(add_turn(edit found, later))
      :ends(ending) => :ends(ending)
    }

    found[id].next[Int(move)] = next
  }

  id
}

// Every move leads where the rules say, and is only missing if they forbid it.
pub proof fn follows_the_rules(id: TurnId, move: Move) {
  claim is_by_the_rules(id, move)

  prove are_moves_checked
  prove all_are_by_the_rules()
}

pub fn is_by_the_rules(id: TurnId, move: Move) -> Bool {
  betting = turns[id].betting
  match turns[id].next[Int(move)] {
    :turn(later) => betting.allows(move) and betting.after(move) == :goes_on(turns[later].betting)
    :ends(ending) => betting.allows(move) and betting.after(move) == :ends(ending)
    :illegal => not betting.allows(move)
  }
}

fn all_are_by_the_rules() -> Bool {
  every id in 0..turn_count {
    is_by_the_rules(id, :fold) and is_by_the_rules(id, :call) and is_by_the_rules(id, :raise)
  }
}

const are_moves_checked: Bool = all_are_by_the_rules()

// For proofs: the move that leads to a turn, and the end of its *branch*, which is that turn and
// all that can follow it.
pub data Branch { parent: TurnId, move: MoveNumber, end: Int }

pub const branches: [Branch; turn_count] = find_branches()

fn find_branches() -> [Branch; turn_count] {
  var found = [Branch { parent: opening, move: 0, end: 0 }; turn_count]
  for id in reverse 0..turn_count {
    found[id].end = id + 1
    for move, next in turns[id].next {
      :turn(later) = next else continue
      found[later] = Branch { ..found[later], parent: id, move }
      found[id].end = found[later].end
    }
  }

  found
}

// Returns where the branches after this turn's first `count` moves end.
pub fn end_of_moves(id: TurnId, count: Int) -> Int {
  if count > 2 and turns[id].next[2] is :turn(later) { return branches[later].end }
  if count > 1 and turns[id].next[1] is :turn(later) { return branches[later].end }
  if count > 0 and turns[id].next[0] is :turn(later) { return branches[later].end }
  id + 1
}

pub fn is_laid_out(id: TurnId) -> Bool {
  end = branches[id].end
  (id == opening or branches[id].parent < id)
    and id < end <= turn_count
    and end == end_of_moves(id, 3)
    and (every m in 0..3 { is_linked(id, m) })
    and every inner in id + 1..end { branches[inner].parent >= id }
}

pub fn is_linked(id: TurnId, m: MoveNumber) -> Bool {
  :turn(later) = turns[id].next[m] else return true
  branch = branches[later]
  later == end_of_moves(id, m)
    and id < later < branch.end <= branches[id].end
    and branch.parent == id
    and branch.move == m
}

fn all_are_laid_out() -> Bool {
  every id in 0..turn_count { is_laid_out(id) }
}

const is_checked: Bool = all_are_laid_out()

// A branch is its turn, and then the branch after each of its moves.
pub proof fn is_in_order(id: TurnId) {
  claim is_laid_out(id)

  prove is_checked
  prove all_are_laid_out()
}
