import ./controls { Controls }
import ./gallery { Gallery }
import ./garden_view { GardenView }
import ./play

view Page() {
  <main class="game dark" on.keydown={press_key(event)} on.keyup={play.release(:key(event.key))}>
    <header><h1>"A Flash of " <em>"Throat"</em></h1></header>
    <div class="stage"><GardenView/></div>
    <Controls/>
    <Gallery/>
  </main>
}

fn press_key(event: KeyEvent) {
  if event.key != " " { return }
  event.prevent_default()
  play.press(:key(event.key))
}
