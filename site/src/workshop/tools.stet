// The trucks and their fuel.
import ../drafting
import ../plan { fullest_tank }
import ../sharing { truck_count }

pub view Garage() {
  live plan = drafting.current.plan

  <ol class="bays" aria-label="Trucks">
    for truck in 0..truck_count {
      place = @plan.places[truck]
      <li class="truck-{truck + 1}">
        <b class="plate">"{truck + 1}"</b>
        <span class="place">if @plan.land.has(place) { {place.name()} } else { "Off map" }</span>
        <label>
          <span aria-hidden="true">"Cans"</span>
          <select
            aria-label="Truck {truck + 1}'s cans"
            value={@plan.tanks[truck]}
            on.change={drafting.set_fuel(truck, value)}
          >
            for cans in 0..=fullest_tank { <option value={cans}>"{cans}"</option> }
          </select>
        </label>
      </li>
    }
  </ol>
}
