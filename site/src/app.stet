// The page's frame, and where each of its parts goes.
import site
import ./controls
import ./game
import ./map/board { Board }
import ./panels/fuel { FuelPanel }
import ./panels/goals { Goals }
import ./panels/radio { Radio }

const config = site.Config { base: "./" }

view Page() {
  <div class="page dark" on.keydown={controls.press(event)}>
    <header>
      <h1>"One Radio, " <em>"Five Trucks"</em></h1>
    </header>
    <main>
      <div class="briefing">
        <h2>{game.route.title}</h2>
        <p>{game.route.briefing}</p>
      </div>
      <Goals/>
      <div class="field"><Board/></div>
      <div class="dashboard"><Radio/><FuelPanel/></div>
    </main>
  </div>
}
