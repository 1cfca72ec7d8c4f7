// A trainee's record.
import server/store
import ./station { Name }

pub type Trainee { pub readonly name: Name, pub is_present: Bool = true }
pub Trainee is store.Row

pub fn Trainee.new(name: Name) -> Trainee { Trainee { name } }
