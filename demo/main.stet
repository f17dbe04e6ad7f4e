// A water utility places a few sensors along a main. A sensor at a junction notices a leak there
// for certain, and is less likely to notice one further away. The score is the number of homes
// that can expect a leak at their junction to be noticed.
import lazygreedy

data Junction { name: Text, km: F64, homes: F64 }

const junctions: List<Junction> = [
  Junction { name: "Reservoir", km: 0.0, homes: 20.0 },
  Junction { name: "Mill Lane", km: 1.0, homes: 310.0 },
  Junction { name: "Market", km: 1.5, homes: 540.0 },
  Junction { name: "Station", km: 2.0, homes: 420.0 },
  Junction { name: "Orchard", km: 4.5, homes: 90.0 },
  Junction { name: "School", km: 6.0, homes: 380.0 },
  Junction { name: "Harbor", km: 6.5, homes: 260.0 },
  Junction { name: "Lighthouse", km: 10.0, homes: 5.0 },
]

// The chance halves with each kilometer.
fn chance_to_notice(sensor: Junction, leak: Junction) -> F64 {
  F64(0.5).pow((sensor.km - leak.km).abs())
}

// The state is the number of homes at each junction whose leak would be missed.
fn homes_gained(missed: List<F64>, sensor: Junction) -> F64 {
  var gained = 0.0
  for at, leak in junctions { gained += missed[at] * chance_to_notice(sensor, leak) }
  gained
}

fn place(edit missed: List<F64>, sensor: Junction) {
  for at, leak in junctions { missed[at] *= 1.0 - chance_to_notice(sensor, leak) }
}

fn main() {
  all_missed = junctions.map(junction => junction.homes)

  // There's money for six sensors, but one is only worth it if it protects more than 100 homes.
  selection =
    lazygreedy.select(junctions, 6, all_missed, homes_gained, place, cutoff: homes => homes <= 100)
  for pick in selection.picks {
    Console.print("{junctions[pick.index].name} protects {pick.gain.to_fixed(0)} more homes")
  }

  Console.print("{selection.state.sum().to_fixed(0)} homes are left unprotected")
}
