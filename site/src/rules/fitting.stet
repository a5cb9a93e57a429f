// What happens when a hat that fits nobody is picked anyway. The game itself doesn't change.
import ./game { Customer }
import ./hats { Hat }

pub data Fitting { customer: Int, hat: Hat, complaint: Text }

// The waiting customer whose size is nearest tries the hat on.
pub fn try_on(hat: Hat, queue: [Customer]) -> Fitting? {
  waiting = List.filled_by(queue.size, it => it).filter(it => queue[it].rental is none)
  customer = try waiting.min_by(it => (hat.size - queue[it].folk.size).abs())
  wanted = queue[customer].folk.size
  Fitting { customer, hat, complaint: "{grumble(hat.size - wanted)} I take a size {wanted}." }
}

table grumble(sizes_too_large: Int) -> Str {
  2..=6 => "Who put the lights out?"
  1     => "It slips over my eyes."
  -1    => "It pinches."
  else  => "Is this an egg cozy?"
}
