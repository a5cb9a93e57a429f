// The small marks that mean the same everywhere: a sewn label is a size, and a gold disc is money.

pub view SizeTag(size: Int) {
  <span class="size-tag"><span class="sr-only">"size "</span>"{size}"</span>
}

pub view Coins(amount: Int) {
  <span class="coins">"{amount}"</span>
}

pub fn signed(amount: Int) -> Text {
  if amount < 0 { "−{-amount}" } else if amount > 0 { "+{amount}" } else { "0" }
}
