// The draft's map.
import ../convoy { all_trucks }
import ../drafting
import ../frames { Frame }
import ../map/board { Chart, Mat }
import ../map/terrain { Margins }
import ../map/trucks { Trucks }

pub view Canvas() {
  live plan = drafting.current.plan
  live land = @plan.land

  <Mat land={@land} class="canvas">
    <Chart land={@land} aria-hidden="true">
      <Margins land={@land}/>
      <Trucks
        frame={Frame { trucks: @plan.start() }}
        shown={all_trucks.filter(truck => @land.has(@plan.places[truck]))}
      />
    </Chart>
  </Mat>
}
