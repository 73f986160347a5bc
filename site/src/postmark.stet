// The mark that an order gets once it's solved.
import icons { Icon }

pub view Postmark(best: Int?, par: Int?) {
  if best is some(count) {
    is_at_par = par is some(fewest) and count <= fewest
    <span class="postmark" class.gold={is_at_par}>
      if is_at_par { <Icon name={icons.star}/> } else { <Icon name={icons.check}/> }
    </span>
    <span class="sr-only">
      if is_at_par { " solved at par" } else { " solved" }
    </span>
  }
}
