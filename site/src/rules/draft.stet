// A coin that's being worked on. Whatever keeps or restores her work takes a whole Draft, since its
// design alone may hold only the first few letters of what she wrote.
import json { Json }
import ./design { Design }

// Words that were refused stay in their field to be mended, and never reach the design.
pub data Refused { obverse: Text? = none, reverse: Text? = none }
pub Refused is Json

pub data Draft { design: Design = Design {}, refused: Refused = Refused {} }
pub Draft is Json
