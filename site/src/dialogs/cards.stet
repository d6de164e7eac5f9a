// The cards that Routes is made of.
import ../desert { Desert }
import ../map/board { Chart }
import ../navigation
import ../progress
import ../route { Route }
import ./stars { Stars }

pub view LinkCard(children: view(), ...a) {<a ...>children()</a>}

// A made route's map may be any shape, so its caller turns the cropping off.
pub view RouteCard(name: Str, charted: Route, is_cropped: Bool = true, ...a) {
  <a aria-current={if navigation.is_showing(charted) { "page" }} ...>
    <Thumbnail land={charted.land} is_cropped={is_cropped}/>
    <b>{name}</b>
    <span class="score">
      <small>
        "Par {charted.par}"
        if progress.best(charted) is some(best) { " · best {best}" }
      </small>
      <Stars earned={progress.stars(charted)}/>
    </span>
  </a>
}

pub view RemovedCard(charted: Route) {
  <div class="removed">
    <Thumbnail land={charted.land} is_cropped={false}/>
    <s>{charted.title}</s>
    <span>"Removed"</span>
  </div>
}

view Thumbnail(land: Desert, is_cropped: Bool) {
  <Chart
    class="thumbnail"
    land={land}
    aria-hidden="true"
    preserveAspectRatio={if is_cropped { "xMidYMid slice" } else { "xMidYMid meet" }}
  ></Chart>
}
