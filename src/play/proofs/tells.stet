// Plays a part of a hand twice, with different hidden cards, to prove that nobody could tell.
// Nothing calls these. A Screen only sees Console, so `act` and `settle` may use no other port.
part of hand

fn next_roll(dice: Rng) -> Roll {
  var thrown = copy dice
  thrown.below(certain)
}

type Screen { lines: List<Text> = [] }

Screen is Console {
  fn print(edit self, text: Str) { @lines.push(text) }

  fn line(edit self, text: LogLine) { @lines.push("{text}") }
}

// If it would make the same move with another card, then the same is printed, and nothing is left
// behind that could change what it does or says later.
pub fn only_moves_tell(
  player: Player,
  dice: Rng,
  voice: Voice,
  sight: Sight,
  card: Card,
) -> ProofOnly<Bool> {
  claim result

  var a = Sharp { player, dice, voice }, b = Sharp { player, dice, voice }
  var screen_a = Screen {}, screen_b = Screen {}
  move_a = with Console = edit screen_a { a.act(sight) }
  move_b = with Console = edit screen_b { b.act(Sight { ..sight, card }) }
  proof_only(move_a != move_b or (screen_a == screen_b and identical(a, b)))
}

// After a fold, all that's printed and won is the same whatever the three cards were.
pub fn folds_tell_nothing(
  rules: Rules,
  voice: Voice,
  ending: Ending,
  you: Seat,
  a: Deal,
  b: Deal,
) -> ProofOnly<Bool> {
  claim result

  if ending is :showdown(_) { return proof_only(true) }
  var voice_a = copy voice, voice_b = copy voice
  var screen_a = Screen {}, screen_b = Screen {}
  won_a = with Console = edit screen_a { settle(rules, ending, a, you, edit voice_a) }
  won_b = with Console = edit screen_b { settle(rules, ending, b, you, edit voice_b) }
  proof_only(won_a == won_b and screen_a == screen_b and identical(voice_a, voice_b))
}
