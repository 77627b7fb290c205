// The picture of a whole cap. The bench and the fence show only these, and each is made from a
// restoration that has passed.
import browser
import ../rules/restoration { Restoration }
import ../rules/trophy { Trophy }
import ./canvas { Pen }
import ./layer { Layer }
import ./raster { Raster }

// A worker can make this.
pub type CapRaster { trophy: Trophy, raster: Raster }

pub fn CapRaster.new(restoration: Restoration, scale: F64) -> CapRaster {
  claim before raster.of_cap(cap, _) { cap == restoration.cap.value }

  CapRaster { trophy: restoration.trophy, raster: raster.of_cap(restoration.cap.value, scale) }
}

// The same picture, ready to draw.
pub type CapLayer { pub readonly trophy: Trophy, layer: Layer }

pub fn CapLayer.new(picture: CapRaster) -> CapLayer {
  CapLayer { trophy: picture.trophy, layer: Layer(picture.raster) }
}

pub fn CapLayer.draw(self, pen: Pen) { @layer.draw(pen) }
