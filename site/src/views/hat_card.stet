// A hat as a playing card, for the hand, the knitter's stall and the order form.
import ../art/hat_art { HatPicture }
import ../rules/hats { Folk, Hat }
import ./tokens { Coins, SizeTag }

pub view HatCard(hat: Hat) {
  <span class="hat-card wool-{hat.wool.name}">
    <span class="corners">
      <SizeTag size={hat.size}/>
      <span class="wearer">{Folk.of_size(hat.size)?.name else ""}</span>
      <Coins amount={hat.wool.fee}/>
    </span>
    <HatPicture hat={hat} class="picture"/>
    <span class="wool">{hat.wool.label}</span>
    <span class="style">{hat.style.label}</span>
    <span class="trick">{hat.style.trick}</span>
    <span class="pace">"Shrinks in {hat.wool.nights.with_noun("night", "nights")}"</span>
  </span>
}
