import ./rules/night { Night }
import ./rules/stories { written }
import ./scene/photo { Photo }

var tonight = Night(written[0])

view Page() {
  <main class="dark">
    <Photo square={@tonight.story.square} shown={@tonight.evidence.tracks}/>
  </main>
}
