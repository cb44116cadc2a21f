import icons { Icon }

// Three stars, of which the first so many are lit.
pub view Stars(earned: Int, ...span) {
  <span ...>
    for star in 0..3 {
      <i class.earned={star < earned}><Icon name={icons.star}/></i>
    }
  </span>
}
