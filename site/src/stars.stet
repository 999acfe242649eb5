import icons { Icon }

pub view StarRow(count: Int) {
  <span role="img" aria-label="{count} of 3 stars">
    for i in 0..3 {
      <i class.earned={i < count}><Icon name={icons.star}/></i>
    }
  </span>
}
