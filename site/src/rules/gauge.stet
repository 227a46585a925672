import ./fern { Fern }
import ./plant { Spring }

// How much air the coils of one color have, and how much they could hold.
pub data Gauge { key spring: Spring, air: Int = 0, capacity: Int = 0 }

// Gives a gauge for each color that the fern has, from the weakest spring to the stiffest.
pub fn read_gauges(fern: Fern) -> List<Gauge> {
  var gauges = Spring.all.map(spring => Gauge { spring })
  for id, coil in fern.plant.coils {
    edit gauge = gauges[Int(coil.spring)]
    gauge.air += fern.air[id]
    gauge.capacity += coil.length
  }

  gauges.filter(gauge => gauge.capacity > 0)
}
