// The screen where a route is made.
import icons { Icon }
import ../drafting
import ../link { untitled }
import ../plan { longest_side, shortest_side }
import ./canvas { Canvas }
import ./report { Report }
import ./tools { Garage, Grounds }

pub view Workshop() {
  <main class="workshop">
    <div class="intro">
      <h2>"Workshop"</h2>
      <p>
        "Choose a ground or a truck, and then click or drag on the map."
        <span class="wide-only">" The arrow keys and Space work there too."</span>
      </p>
    </div>
    <div class="history">
      <button disabled={not drafting.can_undo} on.click={drafting.undo_change()}>
        <Icon name={icons.undo_2}/>"Undo"
      </button>
      <button disabled={not drafting.can_redo} on.click={drafting.redo_change()}>
        <Icon name={icons.redo_2}/>"Redo"
      </button>
    </div>
    <Particulars/>
    <div class="grounds"><Grounds/></div>
    <div class="field"><Canvas/></div>
    <div class="garage"><Garage/></div>
    <div class="report"><Report/></div>
  </main>
}

view Particulars() {
  live land = drafting.current.plan.land

  <div class="particulars">
    <label>
      "Title"
      <input
        placeholder={untitled}
        autocomplete="off"
        value={drafting.current.title}
        on.input={drafting.type_title(value)}
        on.blur={drafting.end_typing()}
      />
    </label>
    <Side label="Width" squares={@land.width()} on.choose={drafting.set_width(value)}/>
    <Side label="Height" squares={@land.height()} on.choose={drafting.set_height(value)}/>
  </div>
}

view Side(label: Str, squares: Int, on.choose: Int) {
  <label>
    {label}
    <select value={squares} on.change={on.choose(value)}>
      for choice in shortest_side..=longest_side { <option value={choice}>"{choice}"</option> }
    </select>
  </label>
}
