import widgets/tooltips
import ./collection
import ./dashboard { Dashboard }
import ./fence { Fence }
import ./keys
import ./labels { Certificate, Tag }
import ./picture/polish { CapRaster }
import ./picture/raster
import ./rules/find { Find }
import ./rules/press
import ./shelf
import ./sounds
import ./speaker { Speaker, WebAudio }
import ./stage { Stage }
import ./workshop

with Speaker = WebAudio {}

// A cap is hung or drawn only by way of a function that takes a passing verdict. The shelf
// writes only under keys of its own.
claim never uses Storage.set except [collection.hang, sounds.toggle, shelf.write]
claim never uses raster.of_cap except [CapRaster.new]

// The original is only ever made to be broken, so no picture can be copied from it.
claim never uses press.press except [Find.shards]

// Every note goes by way of the function that heeds the sound's switch.
claim never uses Speaker.ring except [sounds.strike]

view Page() {
  <div class="page dark" on.keydown={keys.press(event)}>
    <Fence/>
    <main>
      <div class="bench">
        <Tag/>
        <Stage/>
        if workshop.is_restored { <Certificate/> }
      </div>
      <Dashboard/>
    </main>
    <tooltips.Tooltips/>
  </div>
}
