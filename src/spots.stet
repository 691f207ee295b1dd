// The layout of the tables that have an entry for everything a player can know. That's the turn,
// the clue about the tankard and the player's own card, and they're indexed in that order. A turn
// and a clue together are a *spot*.
must only panic explicitly

import ./brim { Card, Clue, Round, Rules, top_card }
import ./tree { turn_count }

// An array with a lane for each card, which the card's number indexes. Lane 0 stays empty, as do
// those past the end of a smaller deck.
pub const lanes = top_card + 1
pub type Lane = Int where 0 <= it < lanes
pub type ByCard<T> = [T; lanes]

// In the order of `Move.all`.
pub type ByMove<T> = [T; 3]
pub type MoveNumber = Int where 0 <= it < 3

// The early rounds have fewer clues, and leave the rest of their slots empty.
pub const max_slots = top_card
pub type Slot = Int where 0 <= it < max_slots
pub type ByClue<T> = [T; max_slots]

pub type ByTurn<T> = List<T> where it.size == turn_count

pub fn slot(clue: Clue) -> Slot {
  match clue {
    :hidden => 0
    :knock(knock) => Int(knock)
    :shown(tankard) => tankard - 1
  }
}

pub fn slot_of(rules: Rules, round: Round, tankard: Card) -> Slot {
  slot(rules.clue(round, tankard))
}

pub table slot_count(round: Round) -> Int {
  :blind   => 1
  :knocked => 3
  :turned  => max_slots
}

// Two tankards share a slot exactly when the players can't tell them apart.
pub proof fn slots_match_clues(rules: Rules, round: Round, a: Card, b: Card) {
  claim (slot_of(rules, round, a) == slot_of(rules, round, b))
    == (rules.clue(round, a) == rules.clue(round, b))
  claim slot_of(rules, round, a) < slot_count(round)
}
