// Pictures are made on other cores, so that a drag never waits for one.
import worker

// If a worker can't be loaded, its job is done here instead.
pub fn run<R: Owned + Copy>(job: pure fn() -> R uses nothing) -> R {
  await worker.run(job) else job()
}
