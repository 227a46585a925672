import widgets/dialog
import widgets/shortcuts
import ../keys

pub view Help() {
  <dialog.Dialog
    aria-label="How it works"
    on.close={keys.show_help(false)}
    on.keydown={keys.press_elsewhere(event)}
  >
    <div class="stack">
      // The focus starts at the button, so it goes at the top, or a small window would scroll to
      // it.
      <header class="row">
        <h2>"How it works"</h2>
        <button class="end" on.click={keys.show_help(false)}>"Back to the fern"</button>
      </header>
      <ol>
        <li>"A side coil gets no air until its parent has unrolled past it."</li>
        <li>
          "Among coils that share air, the weakest spring opens first. Yellow is weakest, then green, blue, violet and pink."
        </li>
        <li>"A peg seals a branch, which keeps exactly its count of air until it's released."</li>
        <li>"A pinhole leaks until the coil has rolled back over it, halfway."</li>
      </ol>
      <p>"Hold Space to blow, and click a coil to use the peg or the pin. Or use these keys:"</p>
      <shortcuts.Sheet commands={keys.commands}/>
      <p>"In My ferns, Up and Down choose a stem or a bud, and these build on it:"</p>
      <shortcuts.Sheet commands={keys.building_commands}/>
    </div>
  </dialog.Dialog>
}
