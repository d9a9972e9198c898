import ./chalk { Writing }
import ./circles { playground }
import ./ring { Ring }
import ./stage { Stage }

view Page() {
  live letters = playground[0].puzzle.letters

  <div class="playground dark">
    <header><h1><Writing text="WHAT WILL I BE?"/></h1></header>
    <main><Stage letters={@letters} ring={Ring(@letters.size)} goal="PILOT"/></main>
  </div>
}
