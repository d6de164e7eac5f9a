// The page's frame, and where each of its parts goes.
import icons { Icon }
import site
import widgets/toasts { ToastList }
import ./beeps
import ./controls
import ./dialogs/atlas { Atlas }
import ./dialogs/help { Help }
import ./dialogs/postcard { Postcard }
import ./dialogs/stars { Stars }
import ./game
import ./homemade
import ./link { Link }
import ./map/board { Board }
import ./navigation { FullBudget, SurveyBudget }
import ./panels/copy_link { BrowserCopier, Copier, CopyLink }
import ./panels/fuel { FuelPanel }
import ./panels/goals { Goals }
import ./panels/radio { Radio }
import ./progress
import ./workshop/workshop { Workshop }

const config = site.Config { base: "./" }

with SurveyBudget = FullBudget {}, Copier = BrowserCopier {}

view Page() {
  var shows_atlas = false
  var shows_help = false

  <div class="page dark" on.keydown={controls.press(event)}>
    <header>
      <h1>"One Radio, " <em>"Five Trucks"</em></h1>
      <button class="ghost" on.click={@shows_atlas = true}>
        <Icon name={icons.map}/><span class="caption">"Routes"</span>
      </button>
      <button class="ghost" on.click={@shows_help = true}>
        <Icon name={icons.book_open}/><span class="caption">"Rules"</span>
      </button>
      <SoundSwitch/>
    </header>
    match navigation.screen {
      :play => <Play is_covered={@shows_atlas or @shows_help} on.browse={@shows_atlas = true}/>
      :waiting => <p class="waiting" role="status">
        <span class="spinner"></span>"Surveying the desert…"
      </p>
      :workshop => <Workshop/>
    }
    <ToastList/>
    if @shows_help { <Help on.close={@shows_help = false}/> }
    if @shows_atlas { <Atlas on.close={@shows_atlas = false}/> }
  </div>
}

view SoundSwitch() {
  <button class="ghost" aria-pressed={beeps.is_on} on.click={beeps.toggle()}>
    <Icon name={if beeps.is_on { icons.volume_2 } else { icons.volume_x }}/>
    <span class="caption">"Sound"</span>
  </button>
}

view Play(is_covered: Bool, on.browse) {
  <main class="play">
    <Briefing/>
    <Goals/>
    <div class="field"><Board/></div>
    <div class="dashboard"><Radio/><FuelPanel/></div>
  </main>
  if game.has_won and not game.is_rolling {
    <Postcard must_wait={is_covered} on.browse={on.browse()}/>
  }
}

view Briefing() {
  <div class="briefing">
    <h2>
      if navigation.route_index is some(index) { "{index + 1}. " }
      {game.route.title}
    </h2>
    <Stars earned={progress.stars(game.route)}/>
    if homemade.is_made(game.route) { <CopyLink sent={Link.to(game.route)}/> }
    <p>{game.route.briefing}</p>
  </div>
}
