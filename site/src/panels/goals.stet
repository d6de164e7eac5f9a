// The two things that a win takes, ticked off as they're done.
import icons { Icon }
import ../game
import ../sharing { truck_count }

pub view Goals() {
  live has_delivered = game.frame.trucks.has_delivered
  live home = game.frame.trucks.home_count(game.route.land)

  <ul class="goals" aria-label="Goals">
    <li class.done={@has_delivered}>
      if @has_delivered {
        <Icon name={icons.mail_check}/>
        "Mail delivered"
      } else {
        <Icon name={icons.mail}/>
        "Take the mail to the outpost"
      }
    </li>
    <li class.done={@has_delivered and @home == truck_count}>
      <Icon name={icons.warehouse}/>
      "{@home} of {truck_count} trucks in a depot"
    </li>
  </ul>
}
