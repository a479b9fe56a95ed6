// The page: a canvas that fills the window.
import ./game

view Page() {
  <main>
    <game.Screen/>
    if game.has_gpu == false { <p>"This page needs WebGPU."</p> }
  </main>
}
