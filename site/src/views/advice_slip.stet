// What the advice says of a new hat: its route, its price, its profit and any warning about soap.
import ../rules/advice { Advice, Outlook }
import ../rules/season { short_date }
import ./tokens { SizeTag, signed }

pub view AdviceSlip(advice: Advice, outlook: Outlook, till: Int) {
  if outlook.is_short_of_soap(advice, till) {
    <p class="notice shortfall">"You'd run short of coins for soap."</p>
  }
  <ol class="slip">
    for stop in advice.route key stop.day {
      <li>
        <span class="when">"{short_date(stop.day)} "</span>
        <SizeTag size={stop.size}/>
        <span class="what">" {stop.errand()} "</span>
        <span>{signed(stop.gain)}</span>
      </li>
    }
    if advice.route.is_empty() { <li>"No extra trade in sight."</li> }
    <li class="price">
      <span class="what">"Price "</span><span>{signed(-advice.price)}</span>
    </li>
    <li class="verdict" class.gains={advice.profit() > 0}>
      <span class="what">
        if advice.profit() < 0 { "Loss " } else { "Profit " }
      </span>
      <span>{signed(advice.profit())}</span>
    </li>
  </ol>
}
