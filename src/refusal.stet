// Something that the user can put right. The command prints its message, and exits with 1.
pub data Refusal { message: Text }

pub fn Refusal.new(message: Str) -> Refusal { Refusal { message } }
