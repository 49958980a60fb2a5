import widgets/tooltips
import ./desk/desk { Desk }
import ./desk/handbook { Handbook }
import ./desk/night_picker { NightPicker }
import ./desk/notebook { Notebook }
import ./scene/stage { Stage }
import ./state/casebook

view Page() {
  <div class="game dark">
    <header class="masthead">
      <h1>"Who Crossed the Snow " <em>"First"</em></h1>
      <Handbook/>
      <NightPicker/>
    </header>
    <main>
      <Stage key={casebook.number}/>
      <Desk/>
    </main>
    <Notebook key={casebook.number}/>
    <tooltips.Tooltips/>
  </div>
}
