// The picture of a whole cap. The bench and the fence show only these, and each is made from a
// restoration that has passed.
import browser
import ../rules/arrangement { Arrangement }
import ../rules/restoration { Restoration }
import ./canvas { Pen }
import ./layer { Layer }
import ./raster { Raster }

// A worker can make this.
pub type CapRaster { arrangement: Arrangement, raster: Raster }

pub fn CapRaster.new(restoration: Restoration, scale: F64) -> CapRaster {
  claim before raster.of_cap(cap, _) { cap == restoration.cap.value }

  CapRaster {
    arrangement: restoration.arrangement,
    raster: raster.of_cap(restoration.cap.value, scale),
  }
}

// The same picture, ready to draw.
pub type CapLayer { pub readonly arrangement: Arrangement, layer: Layer }

pub fn CapLayer.new(picture: CapRaster) -> CapLayer {
  CapLayer { arrangement: picture.arrangement, layer: Layer(picture.raster) }
}

pub fn CapLayer.draw(self, pen: Pen) { @layer.draw(pen) }
