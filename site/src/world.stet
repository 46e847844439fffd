// All that goes on, apart from drawing: two pictures, and the ink that goes back and forth between
// them.
import ./errands
import ./paper/carving
import ./paper/sheet { Format, Sheet }
import ./pictures/gallery { Side }
import ./pictures/picture { Picture }
import ./pictures/stipple { Stipple, grain_count }
import ./rules/traffic { Traffic }
import ./stains { Stains }

pub const ticks_per_second = 30

// The ink lies still for this long before it sets out again.
const rest_ticks = 5 * ticks_per_second
const first_rest_ticks = 2 * ticks_per_second

// The ink is heading for the picture on the side `goal`, whose spots are in `stipple`. `phase` is
// how much of the next tick has gone by.
pub type World {
  pub readonly sheet: Sheet,
  pub readonly pictures: [Picture; 2],
  pub readonly goal: Side,
  stipple: Stipple,
  pub readonly traffic: Traffic,
  pub readonly errands: List<u32>,
  pub readonly stains: Stains = Stains(),
  pub readonly phase: F64 = 0.0,
  rest_left: Int = first_rest_ticks,
}
  claim @traffic.grain_count == 100_000

pub fn World.new(format: Format, seed: u32) -> World {
  sheet = Sheet(format, seed)
  pictures = [
    gallery.picture_of(:koi, :first, sheet),
    gallery.picture_of(:plum_tree, :second, sheet),
  ]
  stipple = Stipple(pictures[0], sheet)
  traffic = Traffic(carving.first_grooves(sheet), stipple.homes)
  var world = World {
    sheet,
    pictures,
    goal: :first,
    stipple,
    traffic,
    errands: List.filled(grain_count, 0),
  }

  world.update_errands()
  world
}

pub fn World.pass_time(edit self, seconds: F64) {
  @phase += seconds * ticks_per_second
  while @phase >= 1.0 {
    @phase -= 1.0
    @tick()
  }
}

fn World.tick(edit self) {
  @traffic.tick()
  @stains.soak(@traffic)
  @update_errands()
  if not @traffic.has_arrived() { return }

  @rest_left -= 1
  if @rest_left <= 0 { @head_for(@goal.other()) }
}

fn World.update_errands(edit self) { errands.update(edit @errands, @traffic, @stipple.spots) }

fn World.head_for(edit self, side: Side) {
  (@goal, @rest_left) = (side, rest_ticks)
  @stipple = Stipple(@pictures[Int(side)], @sheet)
  @traffic.head_for(@stipple.homes)
}
