// The picture of the sea that a round is played on, from the surface to the seabed.
import ../../share/depths { Depth }

// `band` draws what's at each depth, and `settled` is what nobody ate, once that's known.
pub view Ocean(flakes: List<Int>, settled: List<Int>? = none, band: view(Depth)) {
  <div class="ocean" style.--flake-count="{flakes.size}">
    <div class="band surface">
      <Label name="Snowfall" note="{flakes.sum()} in all"/>
      <Flakes values={flakes} aria-label="Snowfall"/>
    </div>
    for depth in Depth.all {
      <div class="band depth-{depth.name}">
        <Label name={depth.label} note="{depth.meters.with_commas()} m"/>
        band(depth)
      </div>
    }
    <div class="band seabed">
      <Label name="Seabed" note={if settled is some(left) { "{left.sum()} uneaten" } else { "" }}/>
      <Flakes values={settled else []} aria-label="Seabed"/>
    </div>
  </div>
}

view Label(name: Str, note: Str) {
  <div class="label"><strong>{name}</strong> <small>{note}</small></div>
}

view Flakes(values: List<Int>, ...ol) {
  <ol class="flakes" ...>
    for i, value in values key i {
      <li><Flake value={value}/></li>
    }
  </ol>
}

// A richer piece is drawn larger, and glows.
pub view Flake(value: Int) {
  <span class="flake" class.rich={value >= 7} style.font-size="{100 + 3 * min(value, 16)}%">
    "{value}"
  </span>
}
