import ./map { TownMap }

view Page() {
  <main class="game">
    <div class="stage"><TownMap/></div>
  </main>
}
