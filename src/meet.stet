// A meet, and who may do what in it. Nothing here does any input or output.
import server/store
import ./rules { Rules }

pub type Name = Text where 1 <= it.size <= 200

// Someone with an account. The id says who they are, and the name is only for showing.
pub data Person { id: Text, name: Text }

pub type Meet { pub readonly name: Name, pub readonly organizer: Person, pub readonly rules: Rules }
pub Meet is store.Row

pub fn Meet.new(take name: Name, take organizer: Person, rules: Rules) -> Meet {
  Meet { name, organizer, rules }
}
