// The buttons that a child builds with.
import icons { Icon }
import ../hand
import ../paint/blowers { dye_of }
import ../rules/building { Craft }
import ../rules/plant { Spring }
import ../rules/shape { FrondSize }
import ../workshop
import ../world

pub view Bench() {
  <div class="bench">
    <div class="crafts" role="group" aria-label="Build">
      <CraftButton craft={:grow}><Icon name={icons.leaf}/></CraftButton>
      <CraftButton craft={:paint}><Icon name={icons.paintbrush}/></CraftButton>
      <CraftButton craft={:snip}><Icon name={icons.scissors}/></CraftButton>
      <button disabled={world.history.steps.is_empty()} on.click={workshop.undo()}>
        <Icon name={icons.undo_2}/>"Undo"
      </button>
      <button aria-label="Grow a stem" on.click={workshop.grow_stem()}>
        <Icon name={icons.plus}/>"Stem"
      </button>
    </div>
    <div class="choices">
      <div class="springs" role="group" aria-label="Color, weakest spring first">
        for spring in Spring.all {
          <button
            aria-label={spring.name}
            aria-pressed={workshop.spring == spring}
            style.color={dye_of(spring).paper}
            on.click={workshop.pick_spring(spring)}
          ></button>
        }
      </div>
      <div class="sizes" role="group" aria-label="Size of frond">
        for size in FrondSize.all {
          <button
            class="size-{size.name}"
            aria-label={size.name}
            aria-pressed={workshop.size == size}
            on.click={workshop.pick_size(size)}
          >
            <Icon name={icons.leaf}/>
          </button>
        }
      </div>
    </div>
  </div>
}

view CraftButton(craft: Craft, children: view()) {
  <button aria-pressed={hand.held == :craft(craft)} on.click={hand.pick_up(:craft(craft))}>
    children()
    {craft.label}
  </button>
}
