// The page's address says which route is open, so a route can be linked to, and Back works.
import router
import ./campaign { routes }
import ./game
import ./progress

pub fn address_of(index: Int) -> Href { "?route={index + 1}" }

// The open route's place in the campaign.
pub live route_index = routes.find_where(charted => charted.id == game.route.id)

task follow_address {
  restart on router.url

  if router.query("route")?.to_int() is some(number) and 1 <= number <= routes.size {
    game.open(routes[number - 1])
  } else {
    first_unwon = routes.find_where(charted => progress.best(charted) is none)
    router.replace(address_of(first_unwon else 0))
  }
}
