// All that goes on, apart from drawing: a strip of pictures, and the ink that visits them in turn.
import shading { Vec2 }
import ./errands { Errand, is_told }
import ./paper/carving
import ./paper/sheet { Format, Sheet }
import ./pictures/album { Album, Edit, differs_only_at, is_outcome, is_unchanged }
import ./pictures/stipple { Stipple, grain_count }
import ./pictures/strip { Direction, Place, Rearrangement }
import ./rules/traffic { Traffic, is_over, settled_count, work_left }
import ./rules/web { Groove, grains_on, is_cut_off, is_island, well_count }
import ./stains { Stains }
import ./work { Work, has_same_links, link_for }

part promises

pub const ticks_per_second = 30

// The ink lies still for this long before it sets out again, and for less if it has just been laid.
const rest_ticks = 5 * ticks_per_second
const first_rest_ticks = 2 * ticks_per_second

// Paint turns into grains once the brush has been still for this many seconds.
const drying_time = 0.5

// What a person can ask of the world. The points are on the sheet.
pub type Command =
  | cut(from: Vec2, to: Vec2)
  | draw_groove(from: Vec2, to: Vec2)
  | restore_grooves
  | turn_back
  | skip
  | open_easel(Place)
  | paint(Edit)
  | rearrange(Rearrangement)
  | send

// On the easel, the ink lies still on the picture that's being painted.
pub type Stage = journey | easel | wet_easel(seconds_to_dry: F64)

// The ink is on or heading for the picture in the place `goal`, whose spots are in `stipple`.
// `layings` counts the times that it has been laid straight on a picture, and `phase` is how much
// of the next tick has gone by. `origins` has each grain's errand from when it last lay still
// before this journey, which gives its color on the road. `changes` counts the commands that have
// changed the strip, a picture or the grooves. `rest_left` is the number of ticks until the ink
// sets out again, and is none until it has arrived.
pub type World {
  pub readonly sheet: Sheet,
  grooves: List<Groove>,
  pub readonly album: Album,
  pub readonly stage: Stage = :journey,
  pub readonly goal: Place = 0,
  pub readonly direction: Direction = :forward,
  pub readonly stipple: Stipple,
  pub readonly traffic: Traffic,
  pub readonly errands: List<u32>,
  pub readonly origins: List<u32>,
  pub readonly stains: Stains = Stains(),
  pub readonly layings: Int = 0,
  pub readonly changes: Int = 0,
  pub readonly phase: F64 = 0.0,
  rest_left: Int? = first_rest_ticks,
}
  claim @traffic.grain_count == 100_000
  claim @goal < @album.leaves.size
  // Each well's target is the number of the picture's spots that it has.
  claim every id in 0..well_count { @traffic.plan.targets[id] == @stipple.spots[id].size }
  // Those are the spots of the picture that the ink is heading for, unless its paint is still wet.
  claim if Stipple(@album.leaves[@goal].picture, @sheet) returns wanted {
    @stage is :wet_easel(_) or identical(@stipple, wanted)
  }
  // The GPU is told where each grain is, once that grain has left the old picture.
  claim every well in @traffic.wells { is_told(well, @errands, @traffic.wells, @stipple.spots) }
  // The ink only counts as resting while every grain lies on the picture that it was heading for.
  claim @rest_left is none or settled_count(@traffic) == 100_000

pub fn World.new(format: Format, seed: u32) -> World {
  sheet = Sheet(format, seed)
  World.of(sheet, Album(sheet), carving.first_grooves(sheet))
}

// The world as after Send, on the sheet that the work was made on.
pub fn World.reopen(kept: Work, seed: u32) -> World {
  claim identical(result.work(), kept)
  claim result.traffic.plan.grooves == result.grooves
  claim result.stage is :journey and result.goal == 0 and result.direction is :forward
  claim settled_count(result.traffic) == 100_000

  sheet = Sheet(kept.format, seed)
  grooves = kept.links.map(link => carving.groove_between(sheet, link.a, link.b, link.width))
  World.of(sheet, Album(sheet, paintings: kept.paintings), grooves)
}

fn World.of(take sheet: Sheet, take album: Album, take grooves: List<Groove>) -> World {
  stipple = Stipple(album.leaves[0].picture, sheet)
  traffic = Traffic(grooves, stipple.homes)
  var words = List.filled(grain_count, u32(0))
  errands.update(edit words, traffic.wells, stipple.spots)
  World { sheet, grooves, album, stipple, traffic, origins: words, errands: words }
}

pub fn World.work(self) -> Work {
  Work { format: @sheet.format, paintings: @album.paintings(), links: @grooves.map(link_for) }
}

// The time by the traffic's clock, which starts again each minute so that it's exact in an F32.
pub fn World.seconds(self) -> F32 {
  F32((F64(@traffic.now % (60 * ticks_per_second)) + @phase) / ticks_per_second)
}

// promises.stet spells out these claims.
pub fn World.obey(edit self, command: Command) {
  claim only_carving_changes_grooves(old self, command, self)
  claim pictures_change_as_asked(old self, command, self)
  claim only_turn_back_and_send_steer(old self, command, self)
  claim opened_picture_stays(old self, command, self)
  claim if command is :skip { ends_one_journey_at_most(old self, self) }
  claim if command is :skip { takes_no_ink_across_cuts(old self, self) }
  claim marks_every_change(old self, command, self)
  claim marks_nothing_else(old self, command, self)

  match command {
    :cut(from, to) => @carve(carving.after_cut(@grooves, @sheet, from, to))
    :draw_groove(from, to) =>
      @carve(carving.after_drawing(@grooves, @sheet, @sheet.well_at(from), @sheet.well_at(to)))
    :restore_grooves => @carve(carving.first_grooves(@sheet))
    :turn_back => if @stage is :journey { @turn_back() }
    :skip => {
      @replan()
      if @can_skip() { @skip() }
    }
    :open_easel(place) => if place < @album.length() { @lay_ink_on(place, :easel) }
    :paint(change) => if @stage is not :journey { @paint(change) }
    :rearrange(change) => if @allows(change) { @rearrange(change) }
    :send => @lay_ink_on(0, :journey)
  }
}

fn World.carve(edit self, take grooves: List<Groove>) {
  if not are_alike(grooves, @grooves) { (@grooves, @changes) = (grooves, @changes + 1) }
}

fn are_alike(one: [Groove], other: [Groove]) -> Bool {
  has_same_links(one.map(link_for), other.map(link_for))
}

// One stroke of the knife is many commands, so they leave the plan behind, and share one new one.
pub fn World.replan(edit self) {
  if @grooves != @traffic.plan.grooves { @traffic.reroute(@grooves) }
}

// `speed` is how many of the journey's seconds go by in each real one.
pub fn World.pass_time(edit self, seconds: F64, speed: F64 = 1.0) {
  claim keeps_grooves(old self, self) and keeps_paintings(old self, self)
  claim keeps_work(old self, self)
  claim if old @stage is not :journey {
    @stage is not :journey and @goal == old @goal and identical(@album, old @album)
  }

  @replan()
  match @stage {
    :journey => @travel(seconds * speed)
    :wet_easel(left) if left > seconds => @stage = :wet_easel(left - seconds)
    :wet_easel(_) => @lay_ink_on(@goal, :easel)
    :easel => {}
  }
}

// ## The journey

// The places that come after and before the goal, in the tour's direction.
pub fn World.ahead(self) -> Place { @direction.neighbor(@goal, @album.length()) }

pub fn World.behind(self) -> Place {
  claim result < @album.leaves.size and @direction.neighbor(result, @album.length()) == @goal

  @direction.reversed().neighbor(@goal, @album.length())
}

fn World.travel(edit self, seconds: F64) {
  proved require @traffic.plan.grooves == @grooves
  claim keeps_grooves(old self, self) and keeps_paintings(old self, self)
  claim keeps_work(old self, self)

  @phase += seconds * ticks_per_second
  while @phase >= 1.0 {
    @phase -= 1.0
    @tick()
  }
}

fn World.tick(edit self) {
  // No grain moves by a plan that's out of date.
  proved require @traffic.plan.grooves == @grooves
  claim keeps_grooves(old self, self) and keeps_paintings(old self, self)
  claim keeps_work(old self, self)

  // A journey that's left alone goes on to its end, and only then does the next one begin.
  claim if @goal == old @goal {
    is_over(old @traffic) or work_left(@traffic) < work_left(old @traffic)
  } else {
    plan = old @traffic.plan
    every id, well in @traffic.wells {
      well.coming.is_empty() and @traffic.plan.held[id] == plan.targets[id] + plan.left_over[id]
    }
  }

  // The ink doesn't leave a picture until all of it has settled there, and lain for five seconds.
  spec rest_due = (old @rest_left) else (5 * ticks_per_second)
  claim if @goal == old @goal {
    @rest_left is none or @rest_left == rest_due - 1
  } else {
    settled_count(old @traffic) == 100_000 and rest_due <= 1 and @rest_left is none
  }

  // Then it does leave, for the next picture in the tour's direction.
  claim @direction == old @direction and (@goal == old @goal or @goal == (old self).ahead())
  claim if @goal == old @goal and is_over(@traffic) and settled_count(@traffic) == 100_000 {
    @rest_left is some(left) and 0 < left < rest_due
  }

  // No picture changes but the one behind the ink, and that only as the ink comes to rest.
  claim differs_only_at(old @album, @album, (old self).behind())
  claim identical(@album, old @album) or has_just_arrived(self)

  rest_left = @rest_left.take()
  @move_grains(:one_tick)
  @stains.soak(@traffic)
  if not @traffic.has_settled() { return }
  match rest_left {
    none => @arrive()
    some(left) if left > 1 => @rest_left = left - 1
    some(_) => @head_for(@ahead())
  }
}

// The last grain has just settled, in a tick that counts as the first of the rest.
fn World.arrive(edit self) {
  proved require settled_count(@traffic) == 100_000
  claim keeps_work(old self, self) and keeps_paintings(old self, self)

  @rest_left = rest_ticks - 1
  @album.turn_page(@behind(), @sheet)
}

fn World.turn_back(edit self) {
  @direction = @direction.reversed()
  @head_for(@ahead())
}

// A plan can't tell what newer grooves strand, so after they change this is false until `replan`.
pub fn World.can_skip(self) -> Bool {
  @stage is :journey
    and @traffic.census().settled < grain_count
    and @traffic.plan.grooves == @grooves
    and not @traffic.plan.strands_ink()
}

// Does what the journey's last tick would, without waiting for one, since the ink may be paused.
fn World.skip(edit self) {
  proved require @can_skip()
  claim keeps_work(old self, self) and keeps_paintings(old self, self)

  @move_grains(:to_the_end)
  @layings += 1
  @arrive()
}

fn World.head_for(edit self, place: Place) {
  for grain, word in @errands {
    if (Errand { word }).is_resting() { @origins[grain] = word }
  }

  @rest_left = none
  @move_grains(:toward(place))
}

// ## The easel

fn World.paint(edit self, change: Edit) {
  if not @album.apply(@goal, change, @sheet) { return }
  @changes += 1
  @stage = :wet_easel(drying_time)
}

fn World.allows(self, change: Rearrangement) -> Bool {
  @stage is not :journey and @album.allows(@goal, change)
}

fn World.rearrange(edit self, change: Rearrangement) {
  proved require @allows(change)

  @changes += 1
  @goal = @album.rearrange(@goal, change)

  // Any paint dries at the next frame, which lays the ink on whichever picture is open by then.
  @stage = :wet_easel(0.0)
}

// Gathers up all the ink, wherever it has got to, and lays it on one picture, on clean paper.
fn World.lay_ink_on(edit self, place: Place, stage: Stage) {
  @move_grains(:straight_onto(place))
  (@direction, @stage, @rest_left) = (:forward, stage, first_rest_ticks)
  @stains = Stains()
  @layings += 1
}

// ## Moving the grains

type Move = one_tick | to_the_end | toward(Place) | straight_onto(Place)

// The grains only ever move here, so the GPU is always told where they've got to.
fn World.move_grains(edit self, move: Move) {
  proved require if move is :to_the_end { @can_skip() }
  proved require if move is :one_tick | :toward(_) { @rest_left is none }

  if move is :toward(place) | :straight_onto(place) {
    (@goal, @stipple) = (place, Stipple(@album.leaves[place].picture, @sheet))
  }

  match move {
    :one_tick => @traffic.tick()
    :to_the_end => @traffic.skip(@stipple.homes)
    :toward(_) => @traffic.head_for(@stipple.homes)
    :straight_onto(_) => @traffic = Traffic(@grooves, @stipple.homes)
  }

  errands.update(edit @errands, @traffic.wells, @stipple.spots)
}
