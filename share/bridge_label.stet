// How people know a bridge. A form shows the message that follows each `where`.
import fields
import ./place { Place }

pub type BridgeNumber = Text
  where not it.is_blank() and it.char_count() <= 20, "Enter a number of up to 20 characters."

pub type BridgeName = Text
  where not it.is_blank() and it.char_count() <= 80, "Enter a name of up to 80 characters."

pub data BridgeLabel { number: BridgeNumber, name: BridgeName, place: Place }

pub BridgeLabel is fields.Fields
