import random
import ./hats { Hat, Wool }

fn dealt(stock: [Hat]) -> Deck {
  var deck = Deck(), rng = random.new(1)
  for hat in stock { deck.add(hat) }
  deck.deal(edit rng)
  deck
}

test "a hand has five hats, or all that there are" {
  count = each(0, 3, 5, 9)
  deck = dealt(List.filled(count, Hat { size: 4, wool: :merino }))
  expect deck.cards.count(card => card.place is :hand(_)) == min(count, 5)
}

test "a worn hat comes back one size smaller, at its wool's pace" {
  (wool, back_on) = each((Wool.lambswool, 11), (Wool.merino, 12), (Wool.cashmere, 13))
  var deck = dealt([Hat { size: 6, wool }])
  deck.wear(0)
  deck.tidy_up(10)
  deck.fetch_washing(back_on - 1)
  expect deck.cards == [Card { hat: Hat { size: 6, wool }, place: :wash(back_on) }]
  deck.fetch_washing(back_on)
  expect deck.cards == [Card { hat: Hat { size: 5, wool }, place: :pile }]
}

test "hats that weren't worn go back on the pile as they were" {
  stock = List.filled(7, Hat { size: 3, wool: :lambswool })
  var deck = dealt(stock)
  deck.set_aside(2)
  deck.tidy_up(0)
  deck.fetch_washing(1)
  expect deck.hats_at(:pile) == stock
}

test "this Monday's giant hat is next Monday's doll's hat" {
  var deck = dealt([Hat { size: 7, wool: :lambswool }]), rng = random.new(1)
  for day in 0..5 {
    deck.wear(0)
    deck.tidy_up(day)
    deck.fetch_washing(day + 1)
    deck.deal(edit rng)
  }

  expect deck.hat_in(0)?.size == hats.Folk.doll.size
}

test "a mouse's hat doesn't survive the wash" {
  var deck = Deck()
  deck.add(Hat { size: 1, wool: :lambswool })
  deck.wash(0, 0)
  deck.fetch_washing(1)
  expect deck.cards[0].place is :gone and deck.cards[0].hat.size == 0
}

test "every hat in a large pile is about as likely to be dealt" {
  var pile = Deck(), rng = random.new(1), times = List.filled(20, 0)
  for _ in 0..20 { pile.add(Hat { size: 4, wool: :merino }) }
  for _ in 0..2000 {
    var deck = copy pile
    deck.deal(edit rng)
    for id, card in deck.cards {
      if card.place is :hand(_) { times[id] += 1 }
    }
  }

  // Each is due in a quarter of the hands. The margin is five standard deviations.
  expect times.all(count => 400 < count < 600)
}
