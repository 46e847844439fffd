// All that goes on, apart from drawing: two pictures, and the ink that goes back and forth between
// them.
import shading { Vec2 }
import ./errands
import ./paper/carving
import ./paper/sheet { Format, Sheet }
import ./pictures/gallery { Side }
import ./pictures/picture { Picture }
import ./pictures/stipple { Stipple, grain_count }
import ./rules/traffic { Traffic }
import ./rules/web { Groove }
import ./stains { Stains }

pub const ticks_per_second = 30

// The ink lies still for this long before it sets out again.
const rest_ticks = 5 * ticks_per_second
const first_rest_ticks = 2 * ticks_per_second

// What a person can ask of the world. The points are on the sheet.
pub type Command =
  | cut(from: Vec2, to: Vec2)
  | draw_groove(from: Vec2, to: Vec2)
  | restore_grooves
  | turn_back

// The ink is heading for the picture on the side `goal`, whose spots are in `stipple`. `phase` is
// how much of the next tick has gone by.
pub type World {
  pub readonly sheet: Sheet,
  grooves: List<Groove>,
  pub readonly pictures: [Picture; 2],
  pub readonly goal: Side,
  stipple: Stipple,
  pub readonly traffic: Traffic,
  pub readonly errands: List<u32>,
  pub readonly stains: Stains = Stains(),
  pub readonly phase: F64 = 0.0,
  rest_left: Int = first_rest_ticks,
}
  claim @traffic.grain_count == 100_000

pub fn World.new(format: Format, seed: u32) -> World {
  sheet = Sheet(format, seed)
  pictures = [
    gallery.picture_of(:koi, :first, sheet),
    gallery.picture_of(:plum_tree, :second, sheet),
  ]
  stipple = Stipple(pictures[0], sheet)
  grooves = carving.first_grooves(sheet)
  traffic = Traffic(grooves, stipple.homes)
  var world = World {
    sheet,
    grooves,
    pictures,
    goal: :first,
    stipple,
    traffic,
    errands: List.filled(grain_count, 0),
  }

  world.update_errands()
  world
}

pub fn World.obey(edit self, command: Command) {
  match command {
    :cut(from, to) => @grooves = carving.after_cut(@grooves, @sheet, from, to)
    :draw_groove(from, to) =>
      @grooves = carving.after_drawing(@grooves, @sheet, @sheet.well_at(from), @sheet.well_at(to))
    :restore_grooves => @grooves = carving.first_grooves(@sheet)
    :turn_back => @head_for(@goal.other())
  }
}

pub fn World.pass_time(edit self, seconds: F64) {
  // One stroke of the knife is many commands, so they share one new plan for each frame.
  if @grooves != @traffic.plan.grooves { @traffic.reroute(@grooves) }

  @phase += seconds * ticks_per_second
  while @phase >= 1.0 {
    @phase -= 1.0
    @tick()
  }
}

fn World.tick(edit self) {
  @traffic.tick()
  @stains.soak(@traffic)
  @update_errands()
  if not @traffic.has_arrived() { return }

  @rest_left -= 1
  if @rest_left <= 0 { @head_for(@goal.other()) }
}

fn World.update_errands(edit self) { errands.update(edit @errands, @traffic, @stipple.spots) }

fn World.head_for(edit self, side: Side) {
  (@goal, @rest_left) = (side, rest_ticks)
  @stipple = Stipple(@pictures[Int(side)], @sheet)
  @traffic.head_for(@stipple.homes)
}

// The time by the traffic's clock, which starts again each minute so that it's exact in an F32.
pub fn World.seconds(self) -> F32 {
  F32((F64(@traffic.now % (60 * ticks_per_second)) + @phase) / ticks_per_second)
}
