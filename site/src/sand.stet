// The marks that the wheels have left in the ground.
import ./chassis { Hub }
import ./footprint { Depth, Footprint }
import ./geometry { Disc, distance }
import ./grid
import ./odometry { Frame, frames_of }
import ./route { Route }
import ./tread { Tread }

// A cell is none until a wheel has touched it.
pub type Sand { pub readonly depths: List<Depth?> } where depths.size == grid.size

pub fn Sand.new() -> Sand { Sand { depths: List.filled(grid.size, none) } }

pub fn Sand.depth_at(self, x: Int, y: Int) -> Depth? { @depths[grid.index(x, y)] }

// A cell under the wheel takes its shape, whatever was there before, and any other stays as it was.
spec fn pressed(before: Depth?, print: Footprint, tread: Tread, cell: Int) -> Depth? {
  (x, y) = (cell % grid.width, cell / grid.width)
  if print.depth_at(tread, x, y) is some(depth) { depth } else { before }
}

pub fn Sand.press(edit self, print: Footprint, tread: Tread) {
  claim every cell in 0..grid.size {
    @depths[cell] == pressed(old @depths[cell], print, tread, cell)
  }

  for y in print.patch.top..print.patch.bottom {
    invariant is_pressed_up_to(y * grid.width, @depths, old @depths, print, tread)

    for x in print.patch.left..print.patch.right {
      if print.depth_at(tread, x, y) is some(depth) { @depths[grid.index(x, y)] = depth }
    }
  }
}

spec fn is_pressed_up_to(
  end: Int,
  now: [Depth?],
  before: [Depth?],
  print: Footprint,
  tread: Tread,
) -> Bool {
  every cell in 0..grid.size {
    now[cell] == if cell < end { pressed(before[cell], print, tread, cell) } else { before[cell] }
  }
}

// The footprints of a frame, in the order that they're pressed.
pub fn footprints(frame: Frame) -> List<Footprint> {
  claim if frame.step.action is :fly(_) | :rest { result.is_empty() } else { result.size == 6 }
  claim every i, print in result { identical(print, Footprint(frame, Hub.all[i])) }

  match frame.step.action {
    :rest | :fly(_) => []
    :roll(_) | :swivel(_, _, _) => Hub.all.map(hub => Footprint(frame, hub))
  }
}

// The depth that one wheel gives a cell in this frame, or none if it doesn't touch that cell.
// Only claims call this, but a spec function would have to prove that making a footprint can't
// panic.
fn wheel_mark(frame: Frame, hub: Hub, tread: Tread, cell: Int) -> Depth? {
  if frame.step.action is :fly(_) | :rest { return none }
  Footprint(frame, hub).depth_at(tread, cell % grid.width, cell / grid.width)
}

// Each wheel's mark goes over those of the wheels ahead of it.
pub spec fn frame_mark(frame: Frame, tread: Tread, cell: Int) -> Depth? {
  opaque

  mark_of_first(6, frame, tread, cell)
}

spec fn mark_of_first(wheels: Int, frame: Frame, tread: Tread, cell: Int) -> Depth? {
  if not 0 < wheels <= 6 { return none }
  wheel_mark(frame, Hub.all[wheels - 1], tread, cell)
    else mark_of_first(wheels - 1, frame, tread, cell)
}

pub fn Sand.press_frame(edit self, frame: Frame, tread: Tread) {
  claim every cell in 0..grid.size {
    @depths[cell] == (frame_mark(frame, tread, cell) else old @depths[cell])
  }

  for done, print in footprints(frame) {
    invariant every cell in 0..grid.size {
      @depths[cell] == (mark_of_first(done, frame, tread, cell) else old @depths[cell])
    }

    @press(print, tread)
  }
}

// A route lets the rover fly over a rock. This has no such exception: wherever it presses anything,
// every rock is out of its reach.
pub proof fn presses_only_clear_of_rocks(route: Route, drifts: [Disc]) {
  claim if frames_of(route.steps, drifts) returns frames {
    every frame in frames {
      footprints(frame).is_empty() or every rock in route.rocks {
        distance(frame.step.pose.position, rock.center) >= rock.radius + 2.25
      }
    }
  }
}
