// One cockle. It takes no room, so the mud knows nothing of it.
import ../flat/grid { Column }
import ../walk/grip { Force }

// `need` is the least suction that draws one up.
pub table Kind | worth: u8 | need: Force | radius: F32 {
  small        | 1         | 40          | 1.7
  large        | 3         | 60          | 2.4
}

// How far along the flat the middle of a sole can land from a cockle, and still reach it.
pub const reach = 3

pub data Cockle { kind: Kind, x: Column, y: F32 }
