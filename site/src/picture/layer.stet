// A raster that the browser holds, ready to draw.
import browser
import ../rules/point { Point }
import ./canvas { Pen }
import ./raster { Raster }

pub type Layer { image: ImageBitmap, corner: Point, size: Point }

pub fn Layer.new(raster: Raster) -> Layer {
  // A canvas that's to be read often is kept off the GPU, and so its bitmap outlasts a restart of
  // the browser's graphics.
  canvas = OffscreenCanvas(raster.width, raster.height)
  pen = canvas.get_context("2d", will_read_frequently: true)
    else panic("a new canvas has a 2D context")
  pen.put_image_data(ImageData(Uint8ClampedArray(raster.bytes), raster.width), 0, 0)
  Layer {
    image: canvas.transfer_to_image_bitmap(),
    corner: raster.corner,
    size: Point { x: F64(raster.width), y: F64(raster.height) } / raster.scale,
  }
}

pub fn Layer.draw(self, pen: Pen) {
  pen.draw_image(@image, @corner.x, @corner.y, @size.x, @size.y)
}
