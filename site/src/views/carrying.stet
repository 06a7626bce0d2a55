// Follows a bell that's being dragged, and works out where it would land.
import browser
import page
import extra/sortable/dragging { Point }
import ../game { game }

pub type Landing = hook(Int) | mat

pub helper carry(play: game) {
  pub var bell: Int? = none
  pub var landing: Landing? = none

  // Where the pointer would be if the bell were in its place.
  var start = Point { x: 0.0, y: 0.0 }

  // Where the bell is held, as shares of its width and its height.
  var grip = Point { x: 0.0, y: 0.0 }

  live drag = dragging.drag<Int>(
    on.lift: lift(value),
    on.follow: aim(),
    on.drop: put_down(),
    on.cancel: let_go(),
  )

  // How far the bell is from its place, in pixels.
  pub live offset = Point { x: @drag.pointer.x - @start.x, y: @drag.pointer.y - @start.y }

  pub fn press(id: Int, event: PointerEvent) {
    if @drag.begin(id, event.handle, on_handle: true) {
      @start = Point { x: event.client_x, y: event.client_y }
      @grip = Point { x: event.x / event.width, y: event.y / event.height }
    }
  }

  fn lift(id: Int) {
    @bell = id

    // Otherwise the end of the drag would also count as a tap on the bell.
    @drag.capture_in(document.element("div.stage"))
    aim()
  }

  fn aim() { @landing = landing_at(@drag.pointer, play.row.hooks.size) }

  // A scroll, a resize or a key can move the bell's place and the hooks while the pointer is still.
  task keep_hold {
    run while @bell is not none

    loop {
      _ = await Window.next_frame()
      drawn = page.rect(".carried") else continue
      @start.x += drawn.x + @grip.x * drawn.width - @drag.pointer.x
      @start.y += drawn.y + @grip.y * drawn.height - @drag.pointer.y
      aim()
    }
  }

  fn put_down() {
    id = @bell else return
    match @landing {
      some(:hook(hook)) => play.hang(id, hook)
      some(:mat) => play.take_down(id)
      none => {}
    }

    let_go()
  }

  task call_off {
    run while @bell is not none

    await Window.wait_for_key("Escape")
    @drag.stop()
    let_go()
  }

  fn let_go() {
    @bell = none
    @landing = none
  }
}

// A hook takes whatever is dropped in its column, down through the readings. The end hooks reach
// half a column further, for a drag that overshoots.
fn landing_at(point: Point, hook_count: Int) -> Landing? {
  hooks = try page.rect(".hooks")
  mat = try page.rect(".mat")
  if point.y >= mat.y { return :mat }

  column = (point.x - hooks.x) / hooks.width * F64(hook_count)
  if column < -0.5 or column > F64(hook_count) + 0.5 { return none }
  :hook(column.floor().to_int_clamped(0, hook_count - 1))
}
