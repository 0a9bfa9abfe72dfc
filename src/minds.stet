// What one courtier believes.
import ./views { View }

pub type Mind { pub readonly view: View }

pub fn Mind.new(view: View) -> Mind { Mind { view } }
