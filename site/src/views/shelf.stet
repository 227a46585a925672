// The name of the fern that she's building.
import ../keeping

pub view Nameplate() {
  <input
    aria-label="Name"
    placeholder="Name your fern"
    autocomplete="off"
    value={keeping.name}
    on.input={keeping.rename(value)}
  />
}
