// The shape of the window, as of the latest frame.
import browser
import ./layout { Layout }

// Until a frame has measured the window, it's taken to be 8 wide for 5 tall.
pub var layout = Layout(1.6)

pub fn fit(canvas: HTMLCanvasElement) {
  @layout = Layout(F32(canvas.width) / F32(max(canvas.height, 1)))
}
