// A relay is a campaign site that sends mail from its own address, with the writer's in Reply-To.
import unicode

// A relay's address, as staff typed it.
pub type Address = Text
  where is_address(it), "must be an address with an @, and no space or angle bracket"

// The relays' addresses in lower case, in the order first named.
pub type Relays = Set<Text>

// How a message came.
pub type Route = direct | via(relay: Text)

pub fn is_address(text: Str) -> Bool {
  text.has('@') and not text.char_list().any(c => c.is_space() or c is '<' | '>')
}

pub fn named(addresses: [Address]) -> Relays {
  Set.of(addresses.map(address => unicode.lower(address)))
}

pub fn Route.of(from: Str, relays: Relays) -> Route {
  address = unicode.lower(from)
  if relays.has(address) { :via(address) } else { :direct }
}
