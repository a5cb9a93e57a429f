// The balls of yarn that old hats leave behind.
import ./hats { Wool }

pub type Basket { lambswool: Int = 0, merino: Int = 0, cashmere: Int = 0 }
  // No count of yarn is ever below zero.
  claim @lambswool >= 0 and @merino >= 0 and @cashmere >= 0

pub fn Basket.new() -> Basket { Basket {} }

pub fn Basket.balls(self, wool: Wool) -> Int {
  claim result >= 0

  match wool {
    :lambswool => @lambswool
    :merino => @merino
    :cashmere => @cashmere
  }
}

pub fn Basket.add(edit self, wool: Wool, balls: Int) {
  proved require @balls(wool) + balls >= 0
  claim every other: Wool {
    @balls(other) == (old self).balls(other) + (if other == wool { balls } else { 0 })
  }

  match wool {
    :lambswool => @lambswool += balls
    :merino => @merino += balls
    :cashmere => @cashmere += balls
  }
}
