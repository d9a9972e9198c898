// What Will I Be: rig a skipping chant, so that the letters it counts out spell the job you want.
import ./chalk { Writing }
import ./coach { Coach }
import ./jobs { Jobs }
import ./slate { Slate }
import ./stage { Stage }
import ./tray { Tray }

view Page() {
  <div class="playground dark">
    <header><h1><Writing text="WHAT WILL I BE?"/></h1></header>
    <main><Board/></main>
  </div>
}

view Board() {
  <div class="board">
    <div class="wishes"><Jobs/></div>
    <div class="ground"><Stage/></div>
    <div class="desk">
      <Coach/>
      <Tray/>
      <Slate/>
    </div>
  </div>
}
