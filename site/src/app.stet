import widgets/tooltips
import ./dashboard { Dashboard }
import ./fence { Fence }
import ./keys
import ./labels { Certificate, Tag }
import ./stage { Stage }
import ./workshop

view Page() {
  <div class="page dark" on.keydown={keys.press(event)}>
    <Fence/>
    <main>
      <div class="bench">
        <Tag/>
        <Stage/>
        if workshop.is_restored { <Certificate/> }
      </div>
      <Dashboard/>
    </main>
    <tooltips.Tooltips/>
  </div>
}
