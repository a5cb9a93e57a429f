// The hat that a customer is trying on, and is about to hand back.
import ../rules/fitting { Fitting }

pub var attempt: Fitting? = none

internal action show(tried: Fitting?) {
  restart if running

  @attempt = tried
  await sleep(2.5s)
  hand_back()
}

internal fn hand_back() { @attempt = none }
