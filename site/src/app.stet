import ./dashboard { Dashboard }
import ./fence { Fence }
import ./stage { Stage }

view Page() {
  <div class="page dark">
    <Fence/>
    <main>
      <div class="bench"><Stage/></div>
      <Dashboard/>
    </main>
  </div>
}
