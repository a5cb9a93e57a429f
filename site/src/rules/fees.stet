// What a customer pays for a hat.
import ./deck { Deck }
import ./hats { Folk, Hat }

pub data Fee { wool: Int, party: Int, tricks: Int }

pub fn Fee.total(self) -> Int { @wool + @party + @tricks }

// The fee for renting `hat` now. The deck's worn hats are those that were rented earlier today.
pub fn fee_for(hat: Hat, party: Folk?, deck: Deck) -> Fee {
  spec is_for_party = party is some(host) and host.size == hat.size
  claim result.total() == hat.wool.fee * (if is_for_party { 2 } else { 1 }) + result.tricks

  // The advice counts on the wool's fee, twice over at a party. Tricks can only add to that.
  claim result.wool == hat.wool.fee and result.tricks >= 0
  claim result.party == (if is_for_party { hat.wool.fee } else { 0 })

  // Each trick does what its card says.
  spec rented = deck.cards.count(card => card.place is :worn)
  spec toppers = deck.cards.count(card => card.place is :worn and card.hat.style is :topper)
  spec washing = deck.cards.count(card => card.place is :wash(_))
  claim result.tricks
    == toppers
      + (if hat.style is :beret { rented } else { 0 })
      + (if hat.style is :wizard { washing } else { 0 })

  earlier = deck.hats_at(:worn)
  own_trick = match hat.style {
    :beret => earlier.size
    :wizard => deck.count_in_wash()
    :bobble | :topper | :deerstalker => 0
  }

  Fee {
    wool: hat.wool.fee,
    party: if party?.size == hat.size { hat.wool.fee } else { 0 },
    tricks: own_trick + earlier.count(other => other.style is :topper),
  }
}
