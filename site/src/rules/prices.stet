// What each basket pays, and how a hit moves stickers from one basket to others.
import ./basket { Basket }

pub const total = 200

// How many baskets share what a hit takes away.
const sharers = 3

// The queue runs from the basket that has gone longest without a hit to the one that was hit last.
pub type Prices { amounts: [Int; 11], pub readonly queue: List<Basket> }
  // No sticker is ever made or lost, and every basket pays something.
  claim @amounts.sum() == total
  claim every amount in @amounts { 1 <= amount <= total }

  // Every basket has one place in the queue.
  claim @queue.size == 11
  claim every basket: Basket { @queue.has(basket) }
  claim every later in 0..11 {
    every earlier in 0..later { @queue[earlier] != @queue[later] }
  }

// At the opening, the smallest baskets pay the most, and count as the longest missed.
pub fn Prices.new() -> Prices {
  Prices { amounts: [30, 24, 24, 20, 18, 18, 15, 15, 13, 13, 10], queue: Basket.all }
}

pub fn Prices.of(self, basket: Basket) -> Int { @amounts[Int(basket)] }

// The type's claims are about its private amounts. This says the same of the prices that are read.
pub proof fn prices_add_up(prices: Prices) {
  claim Basket.all.size == 11 and Basket.all.sum(basket => prices.of(basket)) == 200
  claim every basket: Basket { prices.of(basket) >= 1 }
}

// What a ball earns at these prices, if it ends in a basket or in none.
pub fn Prices.payout(self, ending: Basket?) -> Int {
  claim if ending is some(basket) { result == @of(basket) } else { result == 0 }

  if ending is some(basket) { @of(basket) } else { 0 }
}

// Whether a basket is one of those that gain when any other is hit.
pub fn Prices.is_rising(self, basket: Basket) -> Bool { @queue[..sharers].has(basket) }

// Half of the basket's price, rounded down, goes to the three others that have been missed for
// longest. They share it evenly, and any odd stickers go to those that have waited longer.
pub fn Prices.hit(edit self, basket: Basket) {
  claim is_hit(old self, basket, self)

  // Nobody's target gets cheaper unless it's hit, and only the longest missed get dearer.
  claim every other: Basket { other == basket or @of(other) >= (old self).of(other) }
  claim every other: Basket { @is_rising(other) or @of(other) <= (old self).of(other) }

  moved = @amounts[Int(basket)] / 2
  @amounts[Int(basket)] -= moved
  move_to_back(edit @queue, basket)
  (first, second, third) = (@queue[0], @queue[1], @queue[2])
  @amounts[Int(first)] += share(moved, 0)
  @amounts[Int(second)] += share(moved, 1)
  @amounts[Int(third)] += share(moved, 2)
}

// The prices once a ball has ended in a basket, or in none.
pub fn Prices.after(self, ending: Basket?) -> Prices {
  claim if ending is some(basket) { is_hit(self, basket, result) } else { result == self }

  var after = copy self
  if ending is some(basket) { after.hit(basket) }
  after
}

fn share(moved: Int, place: Int) -> Int {
  moved / sharers + (if place < moved % sharers { 1 } else { 0 })
}

fn move_to_back(edit queue: List<Basket>, basket: Basket) {
  place = queue.find(basket) else panic("every basket is in the queue")
  _ = queue.remove(place)
  queue.push(basket)
}

// The rule for a hit. The gains are what dealing the stickers out one at a time would give.
spec fn is_hit(before: Prices, basket: Basket, after: Prices) -> Bool {
  moved = before.of(basket) / 2
  after.of(basket) == before.of(basket) - moved
    and is_moved_to_back(before.queue, basket, after.queue)
    and every place in 0..10 {
      gain = after.of(after.queue[place]) - before.of(after.queue[place])
      gain == if place < 3 { (moved + 2 - place) / 3 } else { 0 }
    }
}

spec fn is_moved_to_back(before: [Basket], basket: Basket, after: [Basket]) -> Bool {
  place = before.find(basket) else return false
  after == before[..place] + before[place + 1..] + [basket]
}
