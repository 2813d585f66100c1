// How a rival chooses. It's given the prices and its own hand, and nothing else.
import ./flight { highest_speed, lowest_speed, widest_line }
import ./hand { Aim, Hand }
import ./prices { Prices }

// Tries every aim that a person could set. That includes those between two baskets, or at a rim,
// which can be worth more than the middle of any one basket.
pub fn best_aim(hand: Hand, prices: Prices) -> Aim {
  claim is_best(result, hand, prices)

  var best = Aim { line: 0, speed: lowest_speed }
  var best_worth = hand.worth(best, prices)
  for speed in lowest_speed..=highest_speed {
    invariant best_worth == hand.worth(best, prices)

    for line in -widest_line..=widest_line {
      // None of the aims that have been tried so far beats the best.
      invariant every aim: Aim {
        aim.speed > speed
          or (aim.speed == speed and aim.line >= line)
          or hand.worth(aim, prices) <= best_worth
      }

      worth = hand.worth(Aim { line, speed }, prices)
      if worth > best_worth { (best, best_worth) = (Aim { line, speed }, worth) }
    }
  }

  best
}

// No aim has higher expected winnings than this one.
pub spec fn is_best(choice: Aim, hand: Hand, prices: Prices) -> Bool {
  every aim: Aim { hand.worth(aim, prices) <= hand.worth(choice, prices) }
}
