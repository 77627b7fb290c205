// The caps that the collector is after, in order from the easiest.
import ./design { Design }
import ./drawings
import ./spot { Finish }

pub table Model | title: Str          | year: Int | place: Str {
  desert_star   | "Desert Star"       | 1957      | "in a dry wash east of Barstow"
  daisy         | "Daisy Deluxe"      | 1961      | "under a fruit stand near Fresno"
  crosstown     | "Crosstown Spinner" | 1955      | "at a rail crossing in Tulsa"
  jetstream     | "Jetstream"         | 1959      | "by the airfield fence at Amarillo"
  party_line    | "Party Line"        | 1972      | "behind the last phone booth in Needles"
  flipper       | "Boulevard Flipper" | 1953      | "in the back row of a drive-in"
  sunburst      | "Sunburst Imperial" | 1938      | "in a motel's empty pool"
  basket        | "Monaco Wire"       | 1966      | "halfway down a hairpin bend"
  cyclone       | "Cyclone Royale"    | 1964      | "up a cottonwood tree in Kansas"
}

pub fn Model.design(self, paint: Finish) -> Design {
  match self {
    :desert_star => drawings.desert_star(paint)
    :daisy => drawings.daisy(paint)
    :crosstown => drawings.crosstown(paint)
    :jetstream => drawings.jetstream(paint)
    :party_line => drawings.party_line(paint)
    :flipper => drawings.flipper(paint)
    :sunburst => drawings.sunburst(paint)
    :basket => drawings.basket(paint)
    :cyclone => drawings.cyclone(paint)
  }
}
