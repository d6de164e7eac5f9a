// The draft's map, which is painted by mouse, finger or keyboard.
import ../convoy { all_trucks }
import ../desert { Direction, Square }
import ../draft { line_between }
import ../drafting
import ../frames { Frame }
import ../map/board { Chart, Mat }
import ../map/geometry { full_height, full_width, margin }
import ../map/terrain { Margins }
import ../map/trucks { Trucks }
import ../plan { Plan }

pub view Canvas() {
  live plan = drafting.current.plan
  live land = @plan.land

  <Mat land={@land} class="canvas">
    <Chart land={@land} aria-hidden="true">
      <Margins land={@land}/>
      <Trucks
        frame={Frame { trucks: @plan.start() }}
        shown={all_trucks.filter(truck => @land.has(@plan.places[truck]))}
      />
    </Chart>
    <Squares plan={@plan}/>
  </Mat>
}

table way_of(key: Str) -> Direction? {
  "ArrowUp"    => :north
  "ArrowRight" => :east
  "ArrowDown"  => :south
  "ArrowLeft"  => :west
  else         => none
}

fn id_of(square: Square) -> HtmlName { "square-{square.name()}" }

// What a screen reader says, as in "B2, sand, truck 3".
fn label_of(plan: Plan, square: Square) -> Text {
  trucks = all_trucks.filter(truck => plan.places[truck] == square)
  here = trucks.map(truck => ", truck {truck + 1}").join("")
  "{square.name()}, {plan.land.ground_at(square).name}{here}"
}

// A clear button over each square. Tab stops at just one, and the arrow keys go on from there.
view Squares(plan: Plan) {
  live land = plan.land
  var last_focused = Square { x: 0, y: 0 }
  live tab_stop = if @land.has(@last_focused) { @last_focused } else { Square { x: 0, y: 0 } }

  // The pointer that's making a stroke, and the square that it was last over.
  var brush: (Int, Square)? = none

  fn press(event: PointerEvent, square: Square) {
    if event.button != 0 { return }
    @brush = (event.id, square)
    drafting.begin_stroke(square)
  }

  fn move(event: PointerEvent) {
    (id, last) = @brush else return
    if event.id != id { return }
    x = (event.x / event.width * F64(@land.width())).floor().to_int() else return
    y = (event.y / event.height * F64(@land.height())).floor().to_int() else return
    @brush = (id, Square { x, y })
    drafting.continue_stroke(line_between(last, Square { x, y }))
  }

  fn lift(event: PointerEvent) {
    if @brush?.0 != event.id { return }
    @brush = none
    drafting.end_stroke()
  }

  fn walk(event: KeyEvent, from: Square) {
    way = way_of(event.key) else return
    if event.alt or event.ctrl or event.meta { return }
    event.prevent_default()
    if @land.has(from.toward(way)) { Window.focus(id_of(from.toward(way))) }
  }

  // With both on.pointerdown and on.pointermove, it follows a drag that leaves the map.
  <div
    class="squares"
    role="group"
    aria-label="Map"
    style.--columns="{@land.width()}"
    style.top="{100.0 * F64(margin) / F64(full_height(@land))}%"
    style.left="{100.0 * F64(margin) / F64(full_width(@land))}%"
    style.bottom="{100.0 * F64(margin) / F64(full_height(@land))}%"
    style.right="{100.0 * F64(margin) / F64(full_width(@land))}%"
    on.pointerdown={}
    on.pointermove={move(event)}
    on.pointerup={lift(event)}
    on.pointercancel={lift(event)}
  >
    for y in 0..@land.height() {
      for x in 0..@land.width() {
        square = Square { x, y }
        <button
          id={id_of(square)}
          class="plain"
          aria-label={label_of(plan, square)}
          tabindex={if square == @tab_stop { 0 } else { -1 }}
          on.focus={@last_focused = square}
          on.keydown={walk(event, square)}
          on.pointerdown={press(event, square)}
          on.click={if event.click_count == 0 { drafting.use_tool(square) }}
        ></button>
      }
    }
  </div>
}
