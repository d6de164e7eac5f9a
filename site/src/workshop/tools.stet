// The grounds and the trucks that can be put on the map, and the trucks' fuel.
import ../desert { Ground }
import ../draft { Tool }
import ../drafting
import ../map/terrain { Swatch }
import ../plan { fullest_tank }
import ../sharing { truck_count }

view ToolButton(tool: Tool, children: view(), ...button) {
  <button class="tool" aria-pressed={drafting.tool == tool} on.click={drafting.pick_up(tool)} ...>
    children()
  </button>
}

pub view Grounds() {
  <div class="palette" role="group" aria-label="Grounds">
    for ground in Ground.all {
      <ToolButton tool={:ground(ground)} aria-label="Paint {ground.name}">
        <Swatch ground={ground} class="swatch"/>
        {ground.name}
      </ToolButton>
    }
  </div>
}

pub view Garage() {
  live plan = drafting.current.plan

  <ol class="bays" aria-label="Trucks">
    for truck in 0..truck_count {
      place = @plan.places[truck]
      <li class="truck-{truck + 1}">
        <ToolButton tool={:truck(truck)} aria-label="Place truck {truck + 1}">
          <b class="plate">"{truck + 1}"</b>
          <span class="place">
            if @plan.land.has(place) { {place.name()} } else { "Off map" }
          </span>
        </ToolButton>
        <label>
          <span aria-hidden="true">"Cans"</span>
          <select
            aria-label="Truck {truck + 1}'s cans"
            value={@plan.tanks[truck]}
            on.change={drafting.set_fuel(truck, value)}
          >
            for cans in 0..=fullest_tank { <option value={cans}>"{cans}"</option> }
          </select>
        </label>
      </li>
    }
  </ol>
}
