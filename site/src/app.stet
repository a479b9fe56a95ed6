// The page: a picture that fills the window, with panels above and below its cross-section.
import widgets/tooltips
import ./game
import ./panels

view Page() {
  <main class="dark">
    <game.Screen/>
    if game.has_gpu == false {
      <p class="alert">"This page needs WebGPU."</p>
    } else if game.latest is some(now) {
      <panels.Heading now={now}/>
      <panels.Cards now={now}/>
    }
    <tooltips.Tooltips/>
  </main>
}
