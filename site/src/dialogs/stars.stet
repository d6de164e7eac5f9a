import icons { Icon }
import ../route { most_stars }

pub view Stars(earned: Int) {
  <span class="stars" role="img" aria-label="{earned} of {most_stars} stars">
    for star in 0..most_stars {
      <span class.earned={star < earned}><Icon name={icons.star}/></span>
    }
  </span>
}
