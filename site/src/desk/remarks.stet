// The notebook's list of what the shopkeepers have said, and of who's still to be asked.
import icons { Icon }
import ../state/casebook
import ../state/gossip

pub view Remarks() {
  <section>
    <h3>"Remarks" <small>"shopkeepers never lie"</small></h3>
    <ul class="remarks" tabindex="-1">
      for remark in casebook.tonight.story.remarks {
        <li>
          if gossip.unheard.has(remark) {
            <button class="plain" on.click={gossip.ask(remark)}>
              <Icon name={icons.message_circle_more}/>
              "Ask {remark.shop.keeper} at the {remark.shop.title}"
            </button>
          } else {
            <p class="fact">{remark.fact.sentence()}</p>
            <p class="quote">"“{remark.words}” " <cite>"— {remark.shop.keeper}"</cite></p>
          }
        </li>
      }
    </ul>
  </section>
}
