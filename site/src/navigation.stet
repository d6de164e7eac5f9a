// The page's address says which route is open, so a route can be linked to, and Back works.
import locale
import router
import time
import worker
import widgets/toasts
import ./campaign { routes }
import ./game
import ./homemade
import ./link { Link }
import ./progress
import ./route { Route }
import ./shelf
import ./survey { Kind }

// How many candidates a date's route may take. No date is known to run out, so a test allows fewer.
pub port SurveyBudget {
  candidates() -> Int
}

pub data FullBudget {}

pub FullBudget is SurveyBudget {
  fn candidates(self) -> Int { survey.most_candidates }
}

// The page waits while a date's route is surveyed, or a link's is checked.
pub type Screen = play | waiting | workshop

pub var screen = Screen.play

pub const workshop_address: Href = "?workshop"

pub fn address_of(index: Int) -> Href { "?route={index + 1}" }

// Where "Today's run" leads on that date.
pub fn address_on(date: time.Date) -> Href {
  match survey.kind_on(date) {
    :run => "?day={date}"
    :haul => "?haul={date}"
  }
}

pub fn today() -> time.Date { locale.local_date(Clock.now()) else time.date(Clock.now()) }

// The open route's place in the campaign.
pub live route_index = routes.find_where(charted => charted.id == game.route.id)

pub fn is_showing(charted: Route) -> Bool { @screen == :play and game.route.id == charted.id }

task follow_address {
  restart on router.url

  @screen = :play
  if sent_link() is some(sent) {
    await open_link(sent)
  } else if router.query("workshop") is not none {
    @screen = :workshop
  } else if time.Date.parse(router.query("day") else "") is some(date) {
    await open_dated(date, :run)
  } else if time.Date.parse(router.query("haul") else "") is some(date)
      and survey.kind_on(date) == :haul {
    await open_dated(date, :haul)
  } else if router.query("route")?.to_int() is some(number) and 1 <= number <= routes.size {
    game.open(routes[number - 1])
  } else {
    go_to_first_unwon()
  }
}

// An address that has only half of a link still counts as one, so that it gets its notice.
fn sent_link() -> Link? {
  (map, trucks) = (router.query("map"), router.query("trucks"))
  if map is none and trucks is none { return none }
  Link { map: map else "", trucks: trucks else "", title: router.query("title") else "" }
}

fn open_link(sent: Link) {
  @screen = :waiting
  opening = await worker.run(() => homemade.open(sent)) else homemade.open(sent)
  @screen = :play
  match opening {
    :playable(charted) => {
      game.open(charted)
      shelf.put_first(charted)
    }
    :refused(refusal) => {
      toasts.show(refusal.words(), kind: :warning, duration: 15s)
      go_to_first_unwon()
    }
  }
}

fn open_dated(date: time.Date, kind: Kind) {
  @screen = :waiting
  candidates = SurveyBudget.candidates()
  surveyed = await worker.run(() => survey.route_for(date, kind: kind, candidates: candidates))
    else survey.route_for(date, kind: kind, candidates: candidates)
  @screen = :play
  if surveyed is some(charted) {
    game.open(charted)
  } else {
    toasts.show("A sandstorm has closed that day's route.", kind: :warning)
    go_to_first_unwon()
  }
}

fn go_to_first_unwon() {
  index = routes.find_where(charted => progress.best(charted) is none)
  router.replace(address_of(index else 0))
}
