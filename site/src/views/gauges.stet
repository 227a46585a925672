import ../paint/blowers { dye_of }
import ../rules/gauge { read_gauges }
import ../world

pub view Gauges() {
  <section class="gauges">
    <h2>"Springs" <small>"weakest first, in units of air"</small></h2>
    <ul>
      for it in read_gauges(world.current.fern) {
        <li style.color={dye_of(it.spring).paper}>
          <span class="name">{it.spring.name}</span>
          <span class="tube"><span style.width="{it.air * 100 / it.capacity}%"></span></span>
          <span class="reading">"{it.air} / {it.capacity}"</span>
        </li>
      }
    </ul>
  </section>
}
