import widgets/tooltips { Tooltips }
import ./controls { Controls }
import ./gallery { Gallery }
import ./garden_view { GardenView }
import ./input
import ./notices { Notice }
import ./play
import ./top_bar { TopBar }

// Two loops would be woken in either order, and the picture could then trail the rules by a frame.
claim never uses Window.next_frame except [garden_view.animate]

view Page() {
  <main class="game dark" on.keydown={input.press_key(event)} on.keyup={input.release_key(event)}>
    <TopBar/>
    <div class="stage">
      <GardenView/>
      if play.phase == :demonstration { <p class="tag">"Demonstration"</p> }
      if play.phase == :waiting and play.season_number is some(number) {
        <p class="tag">"Season {number}"</p>
      }
      if play.today.is_second_try { <p class="tag second-try">"Second try"</p> }
    </div>
    if play.phase != :demonstration { <Controls/> }
    <Notice/>
    <Gallery/>
    // A screen reader speaks each line as it's added, even one that's the same as the last.
    <div id="news" class="sr-only" role="log">
      for i, item in play.todays_news key i { <p>{item.sentence()}</p> }
    </div>
    <Tooltips/>
  </main>
}
