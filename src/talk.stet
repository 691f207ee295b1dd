// Table talk. While a hand is live, nothing here is told the cardsharp's card, so its boasts are
// true only by accident and can't give it away.
import random { Rng }
import ./bluffs { Bluffs }
import ./brim { Betting, Card, Clue, Move, Rules }

pub type Voice { dice: Rng, said: Set<Text> }

pub fn Voice.new(take dice: Rng) -> Voice { Voice { dice, said: Set() } }

// Returns what the cardsharp says as it makes this move, unless it keeps quiet.
pub fn Voice.on_move(edit self, rules: Rules, betting: Betting, clue: Clue, move: Move) -> Text? {
  if @dice.below(5) < 2 { return none }
  if move is :raise and @dice.below(2) == 0 {
    pour = fine_pour(rules, clue, edit @dice)
    return @pick(boasts).replace("#", "{pour}")
  }

  is_facing_bet = betting.faces_bet()
  match move {
    :fold => @pick(folds)
    :call => @pick(if is_facing_bet { calls } else { checks })
    :raise => @pick(if is_facing_bet { raises } else { bets })
  }
}

// Returns what it says when you've folded. It knows only that.
pub fn Voice.on_your_fold(edit self) -> Text { @pick(taunts) }

// Returns what it says once its card is face up.
pub fn Voice.on_showdown(edit self, has_won: Bool, has_spilled: Bool) -> Text {
  lines = match (has_won, has_spilled) {
    (true, false) => wins
    (true, true) => wet_wins
    (false, false) => losses
    (false, true) => wet_losses
  }

  @pick(lines)
}

// Returns what it says as you leave, unless there were no bluffs to count.
pub fn last_word(count: Bluffs) -> Text? {
  if count == Bluffs {} { return none }
  mine = count.sharps.with_noun("bluff", "bluffs")
  "By my count, that's {mine} from me and {count.yours.with_commas()} from you."
}

// Returns a pour that would be worth boasting of, going by the clue alone.
fn fine_pour(rules: Rules, clue: Clue, edit dice: Rng) -> Card {
  claim result <= rules.cards or (clue is :shown(tankard) and tankard > rules.cards)

  match clue {
    // With no clue, the best pours are about a third of the way up the deck.
    :hidden => dice.between(rules.cards.ceil_div(4), rules.cards.ceil_div(2))
    :knock(knock) => {
      // These two are at the brim of the smallest tankard that it could be.
      low = max(rules.span(knock).0 - 1, 1)
      dice.between(low, low + 1)
    }
    :shown(1) => 2  // Everything spills, so the smallest spill is best.
    :shown(tankard) => tankard - 1
  }
}

// No line is used again until the others of its kind have been.
fn Voice.pick(edit self, lines: [Text]) -> Text {
  if lines.all(line => @said.has(line)) { @said.retain(line => not lines.has(line)) }
  fresh = lines.filter(line => not @said.has(line))
  line = @dice.choice(fresh) else panic("every kind of remark has some lines")
  @said.add(line)
  line
}

const boasts: List<Text> = [
  "I'll save you the coin, friend. It's the #.",
  "The #, on my mother's grave. She's very well, thank you.",
  "Did I say I have the #? I shouldn't have said that.",
  "Third time tonight I've drawn the #. People will talk.",
  "If this isn't the #, may my ale turn to water. More so.",
]

const bets: List<Text> = [
  "A little something for the pot. It looked thirsty.",
  "I've not even looked at my card.",
  "You've an honest face. It's a terrible handicap.",
  "This was the rent, so do be gentle.",
  "Steady hand, full measure.",
]

const raises: List<Text> = [
  "Is that all? I've tipped the potboy more.",
  "I was so hoping you'd do that.",
  "Your left eye twitches, did you know?",
  "Let's make it worth the candle.",
]

const checks: List<Text> = [
  "After you. I was brought up properly.",
  "Dreadful card. Truly. Do bet.",
  "I'm only here for the fire.",
  "Remind me, is spilling the good one?",
]

const calls: List<Text> = [
  "I've heard better stories from the dog.",
  "Go on, then. I do love a tragedy.",
  "Against my physician's advice.",
  "Somebody has to keep you honest.",
]

const folds: List<Text> = [
  "Take it. I had you beaten, but you look hungry.",
  "Think of it as a loan.",
  "There's a fly in this one.",
  "I'm letting you win. It's how I reel them in.",
]

const taunts: List<Text> = [
  "Very wise. Or was it?",
  "No, you may not see it.",
  "Oh, you'd have laughed if you'd seen what I had.",
  "You'll be wondering about that one at your own funeral.",
]

const wins: List<Text> = [
  "And not a drop on the table.",
  "Beginner's luck. Forty years of it.",
  "Landlord! My friend here is buying.",
]

const wet_wins: List<Text> = [
  "We're both wet, but you're wetter.",
  "It's not what you spill, it's who you spill it with.",
]

const losses: List<Text> = [
  "Short measure! I shall write to the guild.",
  "Who shuffled these? Ah. I did.",
  "Enjoy them. They know their way home.",
]

const wet_losses: List<Text> = [
  "That was a different card a moment ago.",
  "Lying is such an ugly word. Fetch a mop.",
  "The floor was thirsty too.",
]
