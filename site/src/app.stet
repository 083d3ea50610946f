import browser
import ./session

view Page() {
  <main>
    <canvas
      role="img"
      aria-label="A pair of lungs"
      class.can-grip={session.pointer.over is :diaphragm}
      class.gripping={session.pointer.is_gripping()}
      on.mount={session.show_on(element)}
      on.pointerdown={session.press(event)}
      on.pointermove={session.move(event)}
      on.pointerup={session.let_go()}
      on.pointercancel={session.let_go()}
    ></canvas>
    if session.has_gpu == false { <p>"This page needs WebGPU."</p> }
  </main>
}
