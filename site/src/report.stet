// What the page's words need to know of the world. It changes seldom, though the world never stops.
import ./ages { Age }
import ./ship { minute_at }
import ./weather { Weather }
import ./world { World }

pub data Report {
  seed: u32,
  minute: Int,
  ages: List<Age>,
  weather: Weather,
  pans_outgrown: Int,
  meters_across: F64,
}

pub fn Report.new(world: World) -> Report {
  Report {
    seed: world.ship.seed,
    minute: minute_at(world.ship.steps),
    ages: world.ages,
    weather: Weather.of_wind(world.ship.wind),
    pans_outgrown: world.pan.pans_outgrown,
    meters_across: world.pan.meters_across(),
  }
}
