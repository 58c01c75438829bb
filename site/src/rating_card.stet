// A ball's roundness and its stars, as the pump and the street show them.
import icons { Icon }
import ./rating

pub view RatingCard(roundness: Int, is_final: Bool) {
  live stars = rating.stars(roundness)

  <h2>"Roundness"</h2>
  <p class="figure roundness">"{roundness}%"</p>
  <p class="note">
    "That’s the shortest distance from the ball’s middle to its leather, against the longest."
  </p>
  if is_final {
    <p class="stars" role="img" aria-label="{@stars} of {rating.most_stars} stars">
      for star in 0..rating.most_stars { <Icon name={icons.star} class.earned={star < @stars}/> }
    </p>
    <p class="title">{rating.title(@stars)}</p>
  }
}
