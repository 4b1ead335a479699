import icons { Icon }
import ./course { most_stars }

pub view Stars(count: Int) {
  <span class="stars" role="img" aria-label="{count} of {most_stars} stars">
    for star in 1..=most_stars {
      <span class.earned={star <= count}><Icon name={icons.star}/></span>
    }
  </span>
}
