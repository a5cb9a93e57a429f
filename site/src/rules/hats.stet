// What a hat is, and who might wear one.
import json { Json }

pub const largest_size = 7

// Size 0 is what's left of a mouse's hat after a wash: a pom-pom, which fits nobody.
pub type HatSize = Int where 0 <= it <= largest_size

pub table Folk | size: HatSize | plural: Str | party: Str {
  mouse        | 1             | "mice"      | "Mouse Wedding"
  doll         | 2             | "dolls"     | "Dolls' Tea Party"
  gnome        | 3             | "gnomes"    | "Gnomes' Garden Show"
  fox          | 4             | "foxes"     | "Foxtrot Ball"
  human        | 5             | "humans"    | "Village Fair"
  troll        | 6             | "trolls"    | "Trolls' Bridge Night"
  giant        | 7             | "giants"    | "Giants' Picnic"
}

pub fn Folk.of_size(size: Int) -> Folk? {
  claim (result is none) == (size < 1 or size > largest_size)
  claim if result is some(folk) { folk.size == size }

  Folk.all.first_where(folk => folk.size == size)
}

// Every wash takes off one size. A wool's pace is the number of nights that it needs for that.
pub table Wool | label: Str  | nights: Int | fee: Int | ball_price: Int {
  lambswool    | "Lambswool" | 1           | 3        | 1
  merino       | "Merino"    | 2           | 5        | 2
  cashmere     | "Cashmere"  | 3           | 8        | 3
}

// `markup` is what the style adds to a hat's price.
pub table Style | label: Str    | markup: Int | trick: Str {
  bobble        | "bobble hat"  | 0           | "No tricks. Just warm."
  beret         | "beret"       | 2           | "+1 for each hat rented before it today."
  topper        | "top hat"     | 2           | "+1 on each hat rented after it today."
  wizard        | "wizard hat"  | 3           | "+1 for each hat in the wash."
  deerstalker   | "deerstalker" | 1           | "Once it's rented, rummaging is free all day."
}

pub data Hat { size: HatSize, wool: Wool, style: Style = :bobble }
pub Hat is Json

pub fn Hat.name(self) -> Text { "{@wool.label} {@style.label}" }

pub fn Hat.description(self) -> Text { "size {@size} {@wool.name} {@style.label}" }

// A larger hat costs more, since it has more rentals left in it.
pub fn Hat.price(self) -> Int {
  claim result > 0

  @wool.fee * (@size + 2) / 5 + @style.markup
}

expect Hat { size: 7, wool: :lambswool }.price() == 5
expect Hat { size: 4, wool: :cashmere, style: :wizard }.price() == 12
expect Style.all.map(style => Hat { size: 3, wool: :merino, style }.price()) == [5, 7, 7, 8, 6]
