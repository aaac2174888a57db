// Ladders that the tests share.
import mixedunits { Ladder }

pub fn sterling() -> Ladder { Ladder("sterling", "£", [("s", 20), ("d", 12)]) }
pub fn scots() -> Ladder { Ladder("Scots", "£", [("s", 20), ("d", 12)]) }
