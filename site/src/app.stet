import ./campaign
import ./map/board { Board }

view Page() {
  <main class="flow"><Board land={campaign.routes[2].land}/></main>
}
