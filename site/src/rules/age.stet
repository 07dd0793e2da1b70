import json { Json }

pub type Years = Int where 0 <= it <= 500

// How long the coin was passed from hand to hand, and how long it then lay in the ground.
pub data Age { handled: Years = 0, buried: Years = 0 }
pub Age is Json
