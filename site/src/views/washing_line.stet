// The hats that are in the wash, and those that came out of it this morning.
import ../art/hat_art { HatPicture }
import ../rules/deck { Card }
import ../rules/game { Game }
import ../rules/hats { Hat }
import ../rules/season { DayNumber, day_name }
import ./tokens { SizeTag }

data Laundry { key id: Int, hat: Hat, back_on: Int }

fn laundry_in(cards: [Card]) -> List<Laundry> {
  var laundry = List<Laundry>()
  for id, card in cards {
    if card.place is :wash(back_on) { laundry.push(Laundry { id, hat: card.hat, back_on }) }
  }

  laundry.sorted_by(it => (it.back_on, -it.hat.size))
}

// Nothing goes in the wash by day, so `evening` is the game as it was on the latest evening.
pub view WashingLine(evening: Game?, today: DayNumber) {
  laundry = evening.map(it => laundry_in(it.deck.cards)) else []

  <section class="panel wash" aria-labelledby="wash-title">
    <h2 id="wash-title">"The wash"</h2>
    if laundry.is_empty() {
      <p class="note">
        "Nothing on the line. Every hat that's worn is washed at closing time, and comes back one size smaller."
      </p>
    } else {
      <ul class="washing-line">
        for item in laundry { <Pegged item={item} today={today}/> }
      </ul>
    }
  </section>
}

view Pegged(item: Laundry, today: DayNumber) {
  is_back = item.back_on <= today
  shrunk = Hat { ..item.hat, size: item.hat.size - 1 }

  <li
    class="pegged wool-{item.hat.wool.name}"
    class.back={is_back}
    tabindex="0"
    data-tip={item.hat.name()}
  >
    <HatPicture hat={if is_back { shrunk } else { item.hat }} class="picture"/>
    <span class="sizes"><SizeTag size={item.hat.size}/>" → "<SizeTag size={shrunk.size}/>" "</span>
    <span class="when">
      if not is_back {
        {day_name(item.back_on, today)}
      } else if shrunk.size == 0 {
        "a pom-pom!"
      } else {
        "back today"
      }
    </span>
  </li>
}
