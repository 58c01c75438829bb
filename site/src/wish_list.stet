// The children's wishes, each ticked once it's granted.
import ./check { Check }
import ./shelf
import ./wishes { Wish }

pub view WishList() {
  <h2>"The children’s wishes"</h2>
  <ul class="checks wishes">
    for wish in Wish.all {
      <Check is_met={shelf.has_granted(wish)}>
        <span><b>{wish.child}</b>": {wish.words}"</span>
      </Check>
    }
  </ul>
}
