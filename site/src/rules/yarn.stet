// The balls of yarn that old hats leave behind, and what it costs to have them knitted up again.
import ./hats { Hat, Wool }

pub const knitting_price = 1
pub const knitting_nights = 2

pub type Basket { lambswool: Int = 0, merino: Int = 0, cashmere: Int = 0 }
  // No count of yarn is ever below zero.
  claim @lambswool >= 0 and @merino >= 0 and @cashmere >= 0

pub fn Basket.new() -> Basket { Basket {} }

pub fn Basket.balls(self, wool: Wool) -> Int {
  claim result >= 0

  match wool {
    :lambswool => @lambswool
    :merino => @merino
    :cashmere => @cashmere
  }
}

// A negative number takes balls out.
pub fn Basket.add(edit self, wool: Wool, balls: Int) {
  proved require @balls(wool) + balls >= 0
  claim every other: Wool {
    @balls(other) == (old self).balls(other) + (if other == wool { balls } else { 0 })
  }

  match wool {
    :lambswool => @lambswool += balls
    :merino => @merino += balls
    :cashmere => @cashmere += balls
  }
}

// What an order takes: the balls from the basket, those that have to be bought, and the coins.
pub data Quote { used: Int, bought: Int, price: Int }

pub fn Basket.quote(self, hat: Hat) -> Quote {
  // A hat needs a ball for each size, and none is bought while the basket has one of its wool.
  claim result.used + result.bought == hat.size
  claim 0 <= result.used <= @balls(hat.wool) and result.bought >= 0
  claim result.bought == 0 or result.used == @balls(hat.wool)
  claim result.price == knitting_price + hat.style.markup + result.bought * hat.wool.ball_price

  // However full the basket is, its yarn never turns into coins.
  claim result.price > 0

  used = min(@balls(hat.wool), hat.size)
  bought = hat.size - used
  Quote { used, bought, price: knitting_price + hat.style.markup + bought * hat.wool.ball_price }
}

test "an order uses only its own wool, and pays for the balls that are missing" {
  var basket = Basket()
  basket.add(:merino, 5)
  expect basket.quote(Hat { size: 7, wool: :merino }) == Quote { used: 5, bought: 2, price: 5 }
  expect basket.quote(Hat { size: 3, wool: :merino, style: :wizard })
    == Quote { used: 3, bought: 0, price: 4 }
  expect Wool.all.map(wool => basket.quote(Hat { size: 5, wool }).price) == [6, 1, 16]
}
