// Something that customers come to do.
import ./names { Label }

pub type Minutes = Int where 1 <= it <= 240

// `minutes` is the manager's guess at how long it takes.
pub data Errand { name: Label, minutes: Minutes }
