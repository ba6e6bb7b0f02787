// How the simulator shows what happens, as it happens.
import ./messages { Packet }
import ./routes { Route, RouterId }

pub type Happening =
  | link_changed(a: RouterId, b: RouterId, is_up: Bool)
  | crashed(RouterId)
  | restarted(RouterId)
  | route_changed(id: RouterId, destination: RouterId, route: Route?)
  | delivered(packet: Packet, sent_at: Duration)
  | lost(Packet)

// `routes` shows failures and changes of route, and `messages` adds every message.
pub type Detail = off | routes | messages

pub port Observer {
  note(at: Duration, happening: Happening)
}
