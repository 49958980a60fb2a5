// A button beside each shopkeeper who has something to say, and a bubble while they say it.
import icons { Icon }
import ../rules/geometry { Point }
import ../rules/town { Door }
import ../state/casebook
import ../state/gossip
import ./pin { Pin }

fn window_of(door: Door) -> Point {
  Point { x, y } = door.point()
  match door.side {
    :north => Point(x + 530, y - 260)
    :south => Point(x + 400, y + 110)
    :west => Point(x - 110, y - 400)
    :east => Point(x + 110, y - 400)
  }
}

pub view Shopkeepers() {
  for door in casebook.tonight.story.square.doors {
    remark = casebook.tonight.story.remarks.first_where(it => it.shop == door.shop) else continue
    <Pin at={window_of(door)}>
      <button
        class="plain ask"
        class.unheard={gossip.unheard.has(remark)}
        aria-label="Talk to {door.shop.keeper}"
        on.click={gossip.ask(remark)}
      >
        <Icon name={icons.message_circle_more}/>
      </button>
      if gossip.being_said == remark {
        <p class="bubble {door.side.name}" class.leftward={door.point().x > 2100} role="status">
          <b>{door.shop.keeper}</b>
          {remark.words}
        </p>
      }
    </Pin>
  }
}
