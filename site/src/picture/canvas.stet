// What everything that draws on a canvas shares.
import browser

pub type Pen = CanvasRenderingContext2D

// A view's canvas. It's blank when it's attached, and again whenever the browser restarts its
// graphics, so the task that paints it restarts on `times_blank`.
pub helper watched_canvas() {
  pub var element: HTMLCanvasElement? = none
  pub var times_blank = 0

  pub fn attach(element: HTMLCanvasElement) {
    element.on_contextrestored(_ => @times_blank += 1)
    @element = element
    @times_blank += 1
  }
}
