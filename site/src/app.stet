import ./garden_view { GardenView }

view Page() {
  <main class="game dark">
    <header><h1>"A Flash of " <em>"Throat"</em></h1></header>
    <div class="stage"><GardenView/></div>
  </main>
}
