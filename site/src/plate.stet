// Makes a picture of the whole field, for the screen or to save. A plate is a canvas with a pixel
// for each cell of the ground.
import browser
import worker { Kept }
import ./drawing { Drawing }
import ./field { field_height, field_width }
import ./grid
import ./light { Picture }
import ./odometry { Frame }
import ./relief { Relief }
import ./rover_picture { draw_rover }
import ./sun { Sun }

// What a picture shows: the first `count` frames of a drawing, under a sun. `frame` is the last of
// them, where the rover is.
pub data Exposure { drawing: Drawing, count: Int, frame: Frame, sun: Sun }

pub fn blank_plate() -> OffscreenCanvas { OffscreenCanvas(grid.width, grid.height) }

// Presses frames into the ground, in its worker, and returns the part of its picture that has
// changed, if any has. With `wipes_first`, it starts from smooth sand.
pub fn expose(
  edit ground: Kept<Relief>,
  exposure: Exposure,
  frames: List<Frame>,
  wipes_first: Bool,
) -> Picture? {
  (rocks, tread, sun) = (exposure.drawing.layout.rocks(), exposure.drawing.tread, exposure.sun)
  await ground.run((edit it) => {
    if wipes_first { it.wipe(rocks) }
    it.press(frames, tread)
    it.develop(sun)
  })
}

pub fn paste(plate: OffscreenCanvas, picture: Picture) {
  pen = plate.get_context("2d", alpha: false) else panic("a plate has a 2D context")
  image = ImageData(Uint8ClampedArray(picture.pixels), picture.patch.width())
  pen.put_image_data(image, picture.patch.left, picture.patch.top)
}

// Draws the field and the rover, with a pen that's in meters.
pub fn draw_plate(pen: CanvasRenderingContext2D, plate: OffscreenCanvas, exposure: Exposure) {
  pen.draw_image(plate, 0, 0, field_width, field_height)
  draw_rover(pen, exposure.frame, exposure.sun)
}
