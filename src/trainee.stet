// A trainee on the roster. What they have done is in turns.stet.
import ./names { Name }

pub data Trainee { name: Name, is_present: Bool = true }
