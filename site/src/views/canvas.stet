// A canvas that keeps itself painted. Every picture on the page is one of these.
import browser

// `on.paint` is called as the canvas appears, when what it `shows` changes, and when the browser
// has wiped it because its graphics restarted.
pub view Canvas<T: Equal + Copy + Owned>(shows: T, on.paint: HTMLCanvasElement, ...canvas) {
  var surface: HTMLCanvasElement? = none
  var restarts = 0

  task paint {
    restart on @surface, @restarts, shows

    on.paint(@surface else return)
  }

  fn attach(element: HTMLCanvasElement) {
    @surface = element
    element.on_contextrestored(_ => @restarts += 1)
  }

  <canvas ... on.mount={attach(element)}></canvas>
}
