import ./dashboard { Dashboard }
import ./fence { Fence }
import ./labels { Certificate, Tag }
import ./stage { Stage }
import ./workshop

view Page() {
  <div class="page dark">
    <Fence/>
    <main>
      <div class="bench">
        <Tag/>
        <Stage/>
        if workshop.is_restored { <Certificate/> }
      </div>
      <Dashboard/>
    </main>
  </div>
}
