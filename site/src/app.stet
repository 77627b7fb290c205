import ./dashboard { Dashboard }
import ./stage { Stage }

view Page() {
  <div class="page dark">
    <main>
      <div class="bench"><Stage/></div>
      <Dashboard/>
    </main>
  </div>
}
