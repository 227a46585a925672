import ../using
import ../world

pub view Seals() {
  fern = world.current.fern

  <section class="seals" tabindex="-1">
    <h2>"Pinched off"</h2>
    if fern.pegs.is_empty() {
      <p>"Nothing yet. Put a peg on a coil, and its branch keeps every unit of its air."</p>
    }
    <ul>
      for id in fern.pegs {
        name = fern.plant.name_of(id)
        <li>
          <div>
            <strong>{fern.branch_air(id).with_noun("unit", "units")}</strong>
            if fern.is_pricked_within(id) { <em>" with a pinhole"</em> }
            <small>{name}</small>
          </div>
          <button class="small" aria-label="Release {name}" on.click={using.use_tool(:peg, id)}>
            "Release"
          </button>
        </li>
      }
    </ul>
  </section>
}
