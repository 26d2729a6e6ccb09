// Who is on a connection. A client is known by its name and not by its socket, so reconnecting, or
// connecting twice, doesn't make it someone new.
import ./units { Name }

pub type Role = site | pump | truck

pub data Client { name: Name, role: Role }

// A name begins with its role, as in site-kim, pump-a and truck-12.
pub fn Client.named(name: Str) -> Client? {
  (prefix, _) = name.cut('-')
  Client { name: try Name.of(name), role: try Role.from_name(prefix) }
}

expect Client.named("truck-12") == Client { name: "truck-12", role: :truck }
expect Client.named("trucker-12") is none
expect Client.named("site-a b") is none
