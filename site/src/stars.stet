import ./ledger { max_stars }

pub view Stars(count: Int, ...span) {
  <span class="stars" role="img" aria-label="{count} of {max_stars} stars" ...>
    for star in 1..=max_stars {
      <svg viewBox="-10 -10 20 19" class.earned={star <= count}>
        <path d="M0 -10 2.9 -3.8 9.5 -3.1 4.6 1.5 5.9 8.1 0 4.9 -5.9 8.1 -4.6 1.5 -9.5 -3.1 -2.9 -3.8Z"/>
      </svg>
    }
  </span>
}
