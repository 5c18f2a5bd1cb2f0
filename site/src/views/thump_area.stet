import ../controls
import ../game

// A part of the page that can be thumped with a mouse or a finger.
pub view ThumpArea(children: view()) {
  // The empty `on.pointermove` makes this hear a release that happens outside it.
  <div
    class.armed={game.phase == :playing}
    on.pointerdown={if event.button == 0 { controls.press(:pointer(event.id), event.time_stamp) }}
    on.pointermove={}
    on.pointerup={controls.release(:pointer(event.id), event.time_stamp)}
    on.pointercancel={controls.release(:pointer(event.id), event.time_stamp)}
    on.contextmenu={if game.phase == :playing { event.prevent_default() }}
  >
    children()
  </div>
}
