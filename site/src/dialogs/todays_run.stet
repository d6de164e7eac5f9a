// The link in Routes to the route for the player's own date, which may change while it's showing.
import icons { Icon }
import router
import ../navigation
import ../survey { Kind }
import ./cards { LinkCard }

table tagline(kind: Kind) -> Str {
  :run  => "A new desert every day"
  :haul => "A long haul for the weekend"
}

pub view TodaysRun(on.choose) {
  live calendar = current_date()

  // Enter clicks with no press before it, so the link may still have yesterday's address. It's too
  // late to redraw it then, so this goes to today's in its place.
  fn choose(event: PointerEvent) {
    drawn = @calendar.today
    @calendar.catch_up()
    if @calendar.today != drawn {
      event.prevent_default()
      router.push(navigation.address_on(@calendar.today))
    }

    on.choose()
  }

  // The middle button and the link's menu send no click, so the address is renewed at the press.
  <LinkCard
    class="daily"
    href={navigation.address_on(@calendar.today)}
    on.pointerdown={@calendar.catch_up()}
    on.click={choose(event)}
  >
    <Icon name={icons.sunrise}/>
    <b>"Today's run"</b>
    <small>{tagline(survey.kind_on(@calendar.today))}</small>
  </LinkCard>
}

// The player's date, which is at most ten seconds behind.
helper current_date() {
  pub var today = navigation.today()

  pub fn catch_up() { @today = navigation.today() }

  // One long sleep until midnight would overrun if the device slept too, or its clock was set.
  task keep_up {
    loop {
      await sleep(10s)
      catch_up()
    }
  }
}
